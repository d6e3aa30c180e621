<!doctype html>
<html lang="en">
<head>
  <meta charset="utf-8">
  <meta name="viewport" content="width=device-width, initial-scale=1">
  <title>Fold Before Sending</title>
  <meta name="description" content="Answer a creditor by folding his bills until they say something else.">
  %SCRIPTS%
  %STYLES%
</head>
<body></body>
</html>
