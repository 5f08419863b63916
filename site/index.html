<!doctype html>
<html lang="en">
<head>
  <meta charset="utf-8">
  <meta name="viewport" content="width=device-width, initial-scale=1">
  <meta name="description" content="Test the costs that a seller calls exceptional against the books, and see what each does to the price.">
  <link rel="icon" href="/icon.svg">
  <title>Was It Really One Time</title>
  %SCRIPTS%
  %STYLES%
</head>
<body></body>
</html>
