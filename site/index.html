<!doctype html>
<html lang="en">
<head>
  <meta charset="utf-8">
  <meta name="viewport" content="width=device-width, initial-scale=1">
  <title>Sauce Batch Weigh-Out</title>
  <meta name="description" content="A weighing guide for a halal sauce kitchen, which rescues an overpour and records every lot.">
  <link rel="icon" href="/icon.svg">
  %SCRIPTS%
  %STYLES%
</head>
<body></body>
</html>
