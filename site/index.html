<!doctype html>
<html lang="en">
<head>
  <meta charset="utf-8">
  <meta name="viewport" content="width=device-width, initial-scale=1">
  <title>Pump Accuracy Window</title>
  <meta name="description" content="The worst delivery error of a pump on a balance, over every window from minutes to a day. For bench data only.">
  %SCRIPTS%
  %STYLES%
</head>
<body></body>
</html>
