// A farmer's way through the app, all in French.
import test_tabs { css }
import server/scenarios { anonymous, wait }
import ./fixtures {
  Language, ann_and_bo, invited, joined, play, proposed, signed_in, summer_farmer, winter_farmer,
}
import ./people

with scenarios

test "a farmer registers in French, and an adviser approves the farm" with test_tabs {
  play(() => {
    expect Language.fr.open(anonymous(), "/").is_visible("Créer un compte")
    tab = Language.fr.open(joined("ann"), "/")
    tab.click("Décrire ma ferme")
    tab.type("Nom de la ferme", "La Chèvre d’Or")
    tab.type("Commune", "Échiré")
    tab.type("Département", "79 Deux-Sèvres")
    tab.type("Chèvres à la traite", "120")
    tab.type("Votre installation", "Traite par l’arrière")
    tab.click("Enregistrer ma ferme")
    expect tab.is_visible("Cochez au moins une installation que vous maîtrisez.")
    tab.click("Pot trayeur")
    tab.click("Salle rotative")
    tab.click("Enregistrer ma ferme")

    for first_day in ["2027-11-01", "2027-12-01"] {
      tab.type("Premier jour sans traite", first_day)
      tab.type("Dernier jour sans traite", "2028-01-15")
      tab.click("Ajouter un tarissement")
    }

    expect tab.has_text(css("form"), "Ces dates touchent un autre de vos tarissements.")
    expect tab.texts(css("li strong, li small")) == ["1 nov. 2027 – 15 janv. 2028", "76 jours"]
    expect tab.is_visible("À valider")

    office = Language.fr.open(signed_in("admin"), "/farms")
    office.click(css(".tile"))
    expect office.texts(css(".facts dt")) == ["Troupeau", "Rythme", "Installation", "Maîtrise"]
    expect office.texts(css(".facts dd")) == [
      "120 chèvres",
      "2 traites par jour",
      "Traite par l’arrière",
      "Pot trayeur et Salle rotative",
    ]
    office.click("Valider cette ferme")
    wait(2s)
    expect tab.is_visible("Validée")
  })
}

test "a farmer finds a partner in French, and proposes the longest vacation" with test_tabs {
  play(() => {
    (ann, _) = (winter_farmer("ann"), summer_farmer("cy"))
    tab = Language.fr.open(summer_farmer("bo"), "/partners")
    expect tab.texts(css("article strong")) == ["Jusqu’à 41 jours de congé"]
    expect tab.texts(css("article .label")) == ["Vous", "Partenaire"]
    expect tab.attribute(css(".strip:last-child .bar"), "aria-label")
      == "Tarissement · 1 nov. – 31 déc. 2027"
    expect tab.texts(css("td:nth-child(3)")) == ["Aucune date ne convient aux deux"]

    tab.click("Proposer des dates")
    expect tab.texts(css(".visit-title")) == ["Vos vacances", "Vous remplacez ann"]
    expect tab.texts(css(".vacation .month b")) == ["novembre 2027", "décembre 2027"]
    expect tab.texts(css(".vacation .month:first-of-type small"))
      == ["lu", "ma", "me", "je", "ve", "sa", "di"]
    for day in ["1 novembre 2027", "12 décembre 2027", "1 juillet 2027"] { tab.click(day) }
    expect tab.is_disabled("Envoyer ces dates")
      and tab.has_text(css(".relief .alert"), "ne sont pas possibles")

    tab.type("Dernier jour", "2027-12-11")
    tab.click("Envoyer ces dates")
    expect tab.is_visible("Vous avez proposé ces dates")
      and tab.is_visible("ann n’a pas encore répondu.")
    expect tab.texts(css(".sum")) == ["41 jours × 3 = 123 traites", "61 jours × 2 = 122 traites"]

    anns = Language.fr.open(ann, "/")
    expect anns.texts(css("section h2")) == ["En attente de votre réponse"]
    anns.click(css(".tile"))
    anns.click("Accepter")
    expect anns.texts(css(".dates .vacation strong")) == ["1 juil. – 30 août 2027"]
    expect anns.texts(css(".dates .vacation small")) == ["du jeudi au lundi · 61 jours"]
    expect anns.is_visible("Convenu") and anns.is_visible("Dates convenues")
  })
}

test "both farmers read in French how an exchange ended, and can't take it up again"
    with test_tabs {
  (status, last_step) = each(
    ("Refusé", "Demande refusée"),
    ("Retiré", "Demande retirée"),
    ("Annulé", "Demande acceptée"),
  )
  play(() => {
    (ann, bo) = ann_and_bo()
    address = "/exchanges/{proposed(ann, bo)}"
    (anns, bos) = (Language.fr.open(ann, address), Language.fr.open(bo, address))
    match status {
      "Refusé" => for button in ["Refuser", "Oui, refuser"] { bos.click(button) }
      "Retiré" => anns.click("Retirer ma demande")
      else => {
        for button in ["Accepter", "Demander l’annulation", "Demander"] { bos.click(button) }
        wait(2s)
        expect bos.is_visible("Vous avez demandé à annuler cet échange")
        expect anns.is_visible("bo demande à annuler cet échange")
        anns.click("Accepter")
      }
    }

    wait(2s)
    for tab in [anns, bos] {
      expect tab.texts(css(".badge")) == [status]
        and tab.is_visible("Ces remplacements n’auront pas lieu")
      expect tab.texts(css(".thread p")).last() == last_step
      expect tab.texts(css("main button, main .button")) == ["Envoyer"]
      tab.click("Mon année")
      expect tab.texts(css("section h2")) == ["Anciens échanges"] and tab.count(css(".stats")) == 0
    }
  })
}

test "the buttons for an invitation are named in French" with test_tabs {
  play(() => {
    office = Language.fr.open(signed_in("admin"), "/people")
    office.type("Son nom", "Flo")
    office.type("Son e-mail", "flo@example.com")
    office.click("Inviter")
    expect office.is_visible("Désactiver flo@example.com")
    office.click("Supprimer flo@example.com")
    expect office.count(css("main li")) == 1
  })
}

fn no_permission(language: Language) -> Text {
  language.pick("You don't have permission to do that.", "Vous n’avez pas le droit de faire cela.")
}

test "a farmer is refused an adviser's screens in their own language" with test_tabs {
  language = each(Language.en, Language.fr)
  play(() => {
    ann = winter_farmer("ann")
    for path in ["/farms", "/overview", "/people"] {
      expect language.open(ann, path).texts(css("h1")) == [no_permission(language)]
    }
  })
}

test "so is an adviser who's made a farmer, before and after a reload" with test_tabs {
  language = each(Language.en, Language.fr)
  play(() => {
    (adviser, id) = invited("flo", :adviser)
    tab = language.open(adviser, "/farms")
    expect tab.texts(css("h1")) == [language.pick("Farms", "Fermes")]
    signed_in("admin").send(Server.people.set_role(id, :farmer))
    wait(5s)
    expect tab.texts(css("h1")) == [no_permission(language)]
    tab.reload()
    expect tab.texts(css("h1")) == [no_permission(language)]
  })
}
