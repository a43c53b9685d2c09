const doek = document.getElementById("doek");
const pen = doek.getContext("2d");
// @@ add cirkel

function cirkel(x, y, straal) {
  pen.beginPath();
  pen.arc(x, y, straal, 0, 2 * Math.PI);
  // @@ add kleur
  pen.fill();
  // @@ end
  pen.stroke();
}
// @@ end

// @@ add kleur
pen.fillStyle = "skyblue";
pen.fillRect(0, 0, 600, 400);
// @@ end
pen.strokeRect(0, 0, 600, 400);

// @@ start
// @@ | // Hier komt je tekening.
// @@ remove cirkel
// @@ add cirkel
// @@ add kleur
// @@ | pen.fillStyle = "gold";
// @@ end
// @@ | cirkel(300, 200, 40);
// @@ change bloem.hart
// @@ | bloem(300, 200, 40);
// @@ change tuin
for (let x = 60; x < 600; x += 120) {
  bloem(x, 320, 18);
}
// @@ end
// @@ add muis.klik

doek.onclick = (klik) => {
  // @@ start
  // @@ | bloem(klik.offsetX, klik.offsetY, 15);
  // @@ change muis.toeval
  bloem(klik.offsetX, klik.offsetY, 10 + 15 * Math.random());
  // @@ end
};
// @@ end
