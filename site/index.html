<!doctype html>
<html lang="en">
<head>
  <meta charset="utf-8">
  <meta name="viewport" content="width=device-width, initial-scale=1">
  <meta name="description" content="A falling-price fish auction decides who gets each move in a race across the market.">
  <link rel="icon" href="icon.svg">
  <title>Going Down at the Quay</title>
  %SCRIPTS%
  %STYLES%
</head>
<body></body>
</html>
