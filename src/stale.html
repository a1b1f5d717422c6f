<script>
  function checkAge() {
    var warning = document.getElementById("stale");
    warning.hidden = Date.now() - Number(warning.dataset.written) <= 30000;
  }
  checkAge();
  setInterval(checkAge, 1000);
</script>
