<!doctype html>
<html lang="en">
<head>
  <meta charset="utf-8">
  <meta name="viewport" content="width=device-width, initial-scale=1">
  <title>The Goblin Shark’s Jaws</title>
  <meta name="description" content="Pull back and release a goblin shark’s slingshot jaws, then move their pivots to invent stranger ways of biting.">
  %SCRIPTS%
  %STYLES%
</head>
<body></body>
</html>
