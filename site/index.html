<!doctype html>
<html lang="en">
<head>
  <meta charset="utf-8">
  <meta name="viewport" content="width=device-width, initial-scale=1">
  <title>Magnetic Liquid Eyebrows</title>
  <meta name="description" content="Lead a deadpan man's ferrofluid eyebrows around with magnets.">
  %SCRIPTS%
  %STYLES%
</head>
<body></body>
</html>
