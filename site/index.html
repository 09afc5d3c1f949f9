<!doctype html>
<html lang="en">
<head>
  <meta charset="utf-8">
  <meta name="viewport" content="width=device-width, initial-scale=1">
  <title>Your Turn in Front</title>
  <meta name="description" content="Ride in a breakaway of five, whose riders remember whether you have taken your share of the wind.">
  <meta name="theme-color" content="#111a30">
  <link rel="icon" href="/icon.svg">
  %SCRIPTS%
  %STYLES%
</head>
<body></body>
</html>
