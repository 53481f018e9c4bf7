<!doctype html>
<html lang="en">
<head>
  <meta charset="utf-8">
  <meta name="viewport" content="width=device-width, initial-scale=1">
  <title>Sums for the Cake Trolley</title>
  <meta name="description" content="Stack words into sums that balance when letters become digits, and earn cake from an office of fussy accountants.">
  <link rel="icon" href="icon.svg">
  %SCRIPTS%
  %STYLES%
</head>
<body></body>
</html>
