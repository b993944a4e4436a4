<!doctype html>
<html lang="en">
<head>
  <meta charset="utf-8">
  <meta name="viewport" content="width=device-width, initial-scale=1">
  <meta name="description" content="Dance ribbons round a maypole, watch each passing join the plait, and dance it all undone.">
  <title>Maypole Ribbons</title>
  %SCRIPTS%
  %STYLES%
</head>
<body></body>
</html>
