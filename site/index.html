<!doctype html>
<html lang="en" class="dark">
<head>
  <meta charset="utf-8">
  <meta name="viewport" content="width=device-width, initial-scale=1">
  <title>The Bell on the Ice</title>
  <meta name="description" content="Haul a village's new bell over a frozen river. Every extra horse adds a die, and more weight on the ice.">
  <link rel="icon" href="/bell.svg">
  %SCRIPTS%
  %STYLES%
</head>
<body></body>
</html>
