// The deep sea behind the shark.
import ./pose { tank_height, tank_width }

pub view Water() {
  <radialGradient id="deep" cx="0.62" cy="0.2" r="0.95">
    <stop offset="0" stop-color="#12405e"/>
    <stop offset="0.55" stop-color="#0a2239"/>
    <stop offset="1" stop-color="#06121f"/>
  </radialGradient>
  <rect width={tank_width} height={tank_height} fill="url(#deep)"/>

  // The multipliers are arbitrary. They scatter the specks the same way on every visit.
  for speck in 1..70 {
    <circle
      cx={speck * speck * 137 % 1193}
      cy={speck * speck * 59 % 701}
      r={1.0 + F64(speck % 4) * 0.4}
      fill="#bfe6f5"
      opacity={0.1 + F64(speck % 3) * 0.08}
    />
  }
  <path
    d="M0,694 C180,672 300,706 520,696 S860,662 1020,678 S1160,668 1200,660 V720 H0 Z"
    fill="#10263a"
  />
  <path d="M1070,694 v8 h100 v-8" fill="none" stroke="#9db2c6" stroke-width="1.5"/>
  <text x="1120" y="694" text-anchor="middle" font-size="16" fill="#9db2c6">"10 cm"</text>
}
