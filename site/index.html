<!doctype html>
<html lang="en">
<head>
  <meta charset="utf-8">
  <meta name="viewport" content="width=device-width, initial-scale=1">
  <meta name="description" content="Spell words to set the water in five lock chambers, and lift a barge through on as little as you can.">
  <link rel="icon" href="/icon.svg">
  <title>Alphabet Canal Locks</title>
  %SCRIPTS%
  %STYLES%
</head>
<body></body>
</html>
