<!doctype html>
<html lang="en">
<head>
  <meta charset="utf-8">
  <meta name="viewport" content="width=device-width, initial-scale=1">
  <title>Bounds Research Diary</title>
  <link rel="icon" href="/trefoil.svg">
  %SCRIPTS%
  %STYLES%
</head>
<body></body>
</html>
