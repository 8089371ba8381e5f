<!doctype html>
<html lang="en">
<head>
  <meta charset="utf-8">
  <meta name="viewport" content="width=device-width, initial-scale=1">
  <meta name="description" content="Let a goat nibble a patch of your drawing, and it paints any amount more in the same style.">
  <link rel="icon" href="/goat.svg" type="image/svg+xml">
  <title>The Goat Samples Everything</title>
  %SCRIPTS%
  %STYLES%
</head>
<body></body>
</html>
