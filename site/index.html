<!doctype html>
<html lang="en">
<head>
  <meta charset="utf-8">
  <meta name="viewport" content="width=device-width, initial-scale=1">
  <title>A School Day’s Air</title>
  <meta name="description" content="Replay a made-up school day under two ventilation designs, and see where the air goes stale.">
  %SCRIPTS%
  %STYLES%
</head>
<body></body>
</html>
