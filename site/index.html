<!doctype html>
<html lang="en">
<head>
  <meta charset="utf-8">
  <meta name="viewport" content="width=device-width, initial-scale=1">
  <meta name="color-scheme" content="dark">
  <meta name="description" content="See when groups could not sit together in a gaming lounge, even though enough computers were free.">
  <link rel="icon" href="/icon.svg">
  <title>Seats Side by Side</title>
  %SCRIPTS%
  %STYLES%
</head>
<body></body>
</html>
