<!doctype html>
<html lang="en">
<head>
  <meta charset="utf-8">
  <meta name="viewport" content="width=device-width, initial-scale=1">
  <title>Numbers Between the Circles</title>
  <meta name="description" content="A number puzzle on nested touching circles, tied together by one exact rule of sums.">
  %SCRIPTS%
  %STYLES%
</head>
<body></body>
</html>
