<!doctype html>
<html lang="en">
<head>
  <meta charset="utf-8">
  <meta name="viewport" content="width=device-width, initial-scale=1">
  <title>Count the Noodle Loops</title>
  <meta name="description" content="Pinch noodle ends together, hear how many loops you made, and work out which ends share a strand.">
  <meta name="theme-color" content="#17332b">
  <link rel="icon" href="/icon.svg">
  %SCRIPTS%
  %STYLES%
</head>
<body></body>
</html>
