<!doctype html>
<html lang="en">
<head>
  <meta charset="utf-8">
  <meta name="viewport" content="width=device-width, initial-scale=1">
  <title>The Old Starter’s Last Season</title>
  <meta name="description" content="The alarm clock is packed, so the sourdough has to wake the baker. Arrange the kitchen, and watch it live.">
  %SCRIPTS%
  %STYLES%
</head>
<body></body>
</html>
