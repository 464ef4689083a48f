<!doctype html>
<html lang="en">
<head>
  <meta charset="utf-8">
  <meta name="viewport" content="width=device-width, initial-scale=1">
  <meta name="description" content="Peel and plant a gecko's feet in turn, while the other three carry whatever grip they found.">
  <meta name="theme-color" content="#07110e">
  <link rel="icon" href="/icon.svg">
  <title>Three Feet on Glass</title>
  %SCRIPTS%
  %STYLES%
</head>
<body></body>
</html>
