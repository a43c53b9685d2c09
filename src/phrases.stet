// All that a handout says, in each language.
import ./plan { Language }

pub data Phrases {
  lesson: Text,
  out_of: Text,
  part: Text,
  step: Text,
  how_to_start: Text,
  run_it: Text,
  how_to_check: Text,  // A folder's name takes the place of FOLDER.
  no_edits: Text,
  find: Text,
  add: Text,
  remove: Text,
  replace: Text,
  more_lines: Text,  // A number above 1 takes the place of COUNT.
  create_file: Text,
  delete_file: Text,
}

pub fn phrases_in(language: Language) -> Phrases {
  match language {
    :en => Phrases {
      lesson: "Lesson",
      out_of: "of",
      part: "Part",
      step: "Step",
      how_to_start: "Open the folder “starter”, and do the steps in order.",
      run_it: "Run it. You should see:",
      how_to_check: "Finished, or stuck? Compare your work with the folder “FOLDER”.",
      no_edits: "The code doesn’t change in this lesson. You’ll find it in the folder “starter”.",
      find: "Find this:",
      add: "Type in what’s marked +, so that it reads:",
      remove: "Delete what’s marked −, so that it reads:",
      replace: "Replace what’s marked − with what’s marked +, so that it reads:",
      more_lines: "… COUNT more lines …",
      create_file: "Make a new file with this name, and type in:",
      delete_file: "Delete this file.",
    }
    :nl => Phrases {
      lesson: "Les",
      out_of: "van",
      part: "Deel",
      step: "Stap",
      how_to_start: "Open de map ‘starter’ en doe de stappen op volgorde.",
      run_it: "Voer het uit. Dit moet je zien:",
      how_to_check: "Klaar, of loop je vast? Vergelijk je werk met de map ‘FOLDER’.",
      no_edits: "In deze les verandert de code niet. Je vindt hem in de map ‘starter’.",
      find: "Zoek dit op:",
      add: "Typ de code met + erbij, zodat je dit krijgt:",
      remove: "Haal de code met − weg, zodat je dit krijgt:",
      replace: "Vervang de code met − door de code met +, zodat je dit krijgt:",
      more_lines: "… nog COUNT regels …",
      create_file: "Maak een nieuw bestand met deze naam en typ daarin:",
      delete_file: "Verwijder dit bestand.",
    }
  }
}
