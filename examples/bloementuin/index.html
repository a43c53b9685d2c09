<!doctype html>
<meta charset="utf-8">
<title>Bloementuin</title>
<canvas id="doek" width="600" height="400"></canvas>
<!-- @@ add bloem.hart -->
<script src="bloem.js"></script>
<!-- @@ end -->
<script src="schets.js"></script>
