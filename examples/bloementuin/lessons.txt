title: Bloementuin
language: nl

lesson cirkel: Je eerste cirkel
  > Je tekent een cirkel midden op het doek. Open index.html in je browser om hem te zien.

lesson kleur: Kleur bekennen
  needs: cirkel
  > De lucht wordt blauw en je cirkel geel.

lesson bloem: Van cirkel naar bloem
  needs: cirkel
  > Met een lus zet je blaadjes in een kring. De bloem krijgt een eigen bestand.
  >
  > Klaar? Probeer eens meer of minder blaadjes.

lesson tuin: Een hele tuin
  needs: bloem
  > Een functie schrijf je één keer, en gebruik je zo vaak als je wilt.

lesson muis: Zelf planten
  needs: bloem
  > Overal waar je klikt, groeit een bloem.

course kort: cirkel, bloem, muis
course lang: cirkel, kleur, bloem, tuin, muis
