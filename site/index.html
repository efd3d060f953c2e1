<!doctype html>
<html lang="en" class="light">
<head>
  <meta charset="utf-8">
  <meta name="viewport" content="width=device-width, initial-scale=1">
  <title>A Table Without a Head</title>
  <meta name="description" content="Lay a table by eye for touchy diplomats, then watch compass and straightedge find the fair spot.">
  %SCRIPTS%
  %STYLES%
</head>
<body class="hall"></body>
</html>
