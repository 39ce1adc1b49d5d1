<!doctype html>
<html lang="en">
<head>
  <meta charset="utf-8">
  <meta name="viewport" content="width=device-width, initial-scale=1">
  <meta name="description" content="A garage's warranty claim that follows replaced part numbers, checks that the part suits the car and removes labor claimed twice.">
  <title>Warranty claim · Falkenrath Autoteile</title>
  <link rel="icon" href="/icon.svg">
  %SCRIPTS%
  %STYLES%
</head>
<body></body>
</html>
