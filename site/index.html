<!doctype html>
<html lang="en">
<head>
  <meta charset="utf-8">
  <meta name="viewport" content="width=device-width, initial-scale=1">
  <title>Should Marta Leave Town</title>
  <meta name="description" content="Marta has five days to answer a job offer overseas. You choose her errands, and she makes up her own mind.">
  %SCRIPTS%
  %STYLES%
</head>
<body></body>
</html>
