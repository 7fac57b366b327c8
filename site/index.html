<!doctype html>
<html lang="en">
<head>
  <meta charset="utf-8">
  <meta name="viewport" content="width=device-width, initial-scale=1">
  <title>Contagious Dice</title>
  <meta name="description" content="A reroll game on a choir of dice, where yawns are catching.">
  <meta name="theme-color" content="#221744">
  <link rel="icon" href="icon.svg">
  %SCRIPTS%
  %STYLES%
</head>
<body></body>
</html>
