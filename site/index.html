<!doctype html>
<html lang="en">
<head>
  <meta charset="utf-8">
  <meta name="viewport" content="width=device-width, initial-scale=1">
  <title>Corners of the Gym</title>
  <meta name="description" content="A puzzle game. Chair a school mascot vote, and send crowds across the gym until an unlikely favorite wins.">
  <link rel="icon" href="/mascots/snails.svg">
  %SCRIPTS%
  %STYLES%
</head>
<body></body>
</html>
