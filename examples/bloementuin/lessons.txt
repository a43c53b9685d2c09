title: Bloementuin
language: nl

lesson cirkel: Je eerste cirkel
  > Je tekent een cirkel midden op het doek. Open index.html in je browser om hem te zien.

lesson kleur: Kleur bekennen
  needs: cirkel
  > De lucht wordt blauw en je cirkel geel.

lesson bloem: Van cirkel naar bloem
  needs: cirkel
  > Je cirkel wordt het hart van een bloem.
  part hart: Een eigen bestand
    > De bloem krijgt een eigen bestand, met een functie die haar tekent.
    see: Dezelfde cirkel als daarnet.
  part blaadjes: Blaadjes in een kring
    > Met een lus zet je blaadjes om het hart.
    >
    > Klaar? Probeer eens meer of minder blaadjes.
    see: Een bloem met acht blaadjes.

lesson tuin: Een hele tuin
  needs: bloem
  > Een functie schrijf je één keer, en gebruik je zo vaak als je wilt.

lesson muis: Zelf planten
  needs: bloem
  > Overal waar je klikt, groeit een bloem.
  part klik: Klik en plant
    see: Bij elke klik komt er een bloem bij.
  part toeval: Groot en klein
    > Laat het toeval de maat kiezen.
    see: Elke nieuwe bloem heeft een andere maat.

course kort: cirkel, bloem, muis.klik
course lang: cirkel, kleur, bloem, tuin, muis
