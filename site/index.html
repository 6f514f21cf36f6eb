<!doctype html>
<html lang="en">
<head>
  <meta charset="utf-8">
  <meta name="viewport" content="width=device-width, initial-scale=1">
  <title>Thai Line Break Helper</title>
  <meta name="description" content="Finds the words in unspaced Thai email copy, and inserts invisible break points between them.">
  %SCRIPTS%
  %STYLES%
</head>
<body></body>
</html>
