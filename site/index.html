<!doctype html>
<html lang="en">
<head>
  <meta charset="utf-8">
  <meta name="viewport" content="width=device-width, initial-scale=1">
  <title>Beetle Names Through Time</title>
  <meta name="description" content="Trace the name on an old specimen label through a century of splits, mergers and moves.">
  %SCRIPTS%
  %STYLES%
</head>
<body></body>
</html>
