<!doctype html>
<html lang="en">
<head>
  <meta charset="utf-8">
  <meta name="viewport" content="width=device-width, initial-scale=1">
  <title>Collateral Terms Preview</title>
  <meta name="description" content="Choose collateral terms, replay a year of calls, and get the matching term sheet.">
  %SCRIPTS%
  %STYLES%
</head>
<body></body>
</html>
