<!doctype html>
<html lang="en">
<head>
  <meta charset="utf-8">
  <meta name="viewport" content="width=device-width, initial-scale=1">
  <title>One Life, Several Records</title>
  <meta name="description" content="Link the births, marriages and deaths in old registry books into whole lives.">
  %SCRIPTS%
  %STYLES%
</head>
<body></body>
</html>
