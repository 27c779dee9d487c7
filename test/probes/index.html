<!doctype html>
<meta charset="utf-8">
<body>
<script type="module">
  // Calls the probe that probing.py asks for, and sends back what it returns or throws.
  const { file, name, args } = await (await fetch("/call")).json();
  const outcome = await import(`./${file}`)
    .then(probes => probes[name](...args))
    .then(result => ({ result }), error => ({ error: error.stack ?? `${error}` }));
  await fetch("/outcome", { method: "POST", body: JSON.stringify(outcome) });
</script>
