<!doctype html>
<html lang="en">
<head>
  <meta charset="utf-8">
  <meta name="viewport" content="width=device-width, initial-scale=1">
  <title>Copies Across Racks</title>
  <meta name="description" content="See how much storage is really usable once copies must be kept in separate failure zones.">
  %SCRIPTS%
  %STYLES%
</head>
<body></body>
</html>
