// @@ add bloem.hart
function bloem(x, y, maat) {
  // @@ add bloem.blaadjes
  const blaadjes = 8;
  // @@ add kleur
  pen.fillStyle = "hotpink";
  // @@ end
  for (let i = 0; i < blaadjes; i++) {
    const hoek = (2 * Math.PI * i) / blaadjes;
    cirkel(x + 1.6 * maat * Math.cos(hoek), y + 1.6 * maat * Math.sin(hoek), 0.6 * maat);
  }
  // @@ end
  // @@ add kleur
  pen.fillStyle = "gold";
  // @@ end
  cirkel(x, y, maat);
}
// @@ end
