<!doctype html>
<html lang="en">
<head>
  <meta charset="utf-8">
  <meta name="viewport" content="width=device-width, initial-scale=1">
  <title>Sunlight on the Balcony</title>
  <meta name="description" content="Hours of direct sun at an apartment’s window, and the lowest floor that clears the neighboring towers.">
  <link rel="icon" href="/sun.svg">
  %SCRIPTS%
  %STYLES%
</head>
<body></body>
</html>
