// The museum's label.

pub view About() {
  <div class="stack" style.gap="0.6rem">
    <p>
      "The goblin shark, " <em>"Mitsukurina owstoni"</em>
      ", is a slow swimmer of the deep sea. It doesn’t chase its prey. It throws its jaws at it."
    </p>
    <p>
      "Filmed off Japan, they shot out at 3.1 m/s, by nearly a tenth of the shark’s length. If yours did that, you could bite an apple 15 cm from your lips."
    </p>
    <p>
      "Here white bars stand for cartilage, and green bands for ligaments. The real shark has more parts, and muscles too."
    </p>
    <p>"The blue trail is the path of the teeth, with a dot for every hundredth of a second."</p>
  </div>
}
