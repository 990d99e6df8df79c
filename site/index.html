<!doctype html>
<html lang="en">
<head>
  <meta charset="utf-8">
  <meta name="viewport" content="width=device-width, initial-scale=1">
  <title>Skylights in the Lava Tube</title>
  <meta name="description" content="A puzzle: knock out pillars so that a cave roof falls on the ferns, and not on the bats.">
  %SCRIPTS%
  %STYLES%
</head>
<body></body>
</html>
