<!doctype html>
<html lang="en">
<head>
  <meta charset="utf-8">
  <meta name="viewport" content="width=device-width, initial-scale=1">
  <title>Rubble Crusher Run Plan</title>
  <meta name="description" content="Plans a week of crusher runs, screen changes and storage bays for a rubble yard.">
  %SCRIPTS%
  %STYLES%
</head>
<body></body>
</html>
