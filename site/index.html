<!doctype html>
<html lang="en">
<head>
  <meta charset="utf-8">
  <meta name="viewport" content="width=device-width, initial-scale=1">
  <title>Part the School</title>
  <meta name="description" content="Lay bubble curtains across a school of fish, until each compartment holds one kind.">
  <meta name="theme-color" content="#051729">
  <link rel="icon" href="/icon.svg">
  %SCRIPTS%
  %STYLES%
</head>
<body></body>
</html>
