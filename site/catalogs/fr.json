{
  "deps/extra/data_table/data_table.Say.table_search: Search": "Rechercher",
  "deps/extra/data_table/data_table.Say.table_filter: Filter by {column}": "Filtrer par {column}",
  "deps/extra/data_table/data_table.Say.table_filter_in_use: Filter by {column} ({count, number})": "Filtrer par {column} ({count, number})",
  "deps/extra/data_table/data_table.Say.table_yes: Yes": "Oui",
  "deps/extra/data_table/data_table.Say.table_no: No": "Non",
  "deps/extra/data_table/data_table.Say.table_number: {n, number}": "{n, number}",
  "deps/extra/data_table/data_table.Say.table_reset: Reset": "Réinitialiser",
  "deps/extra/data_table/data_table.Say.table_columns: Columns": "Colonnes",
  "deps/extra/data_table/data_table.Say.table_resize: Resize {column}": "Redimensionner {column}",
  "deps/extra/data_table/data_table.Say.table_sort: Sort by": "Trier par",
  "deps/extra/data_table/data_table.Say.table_unsorted: Default order": "Ordre par défaut",
  "deps/extra/data_table/data_table.Say.table_ascending: {column}, ascending": "{column}, croissant",
  "deps/extra/data_table/data_table.Say.table_descending: {column}, descending": "{column}, décroissant",
  "deps/extra/data_table/data_table.Say.table_sort_rank: {column}, sort {rank, number}": "{column}, tri {rank, number}",
  "deps/extra/data_table/data_table.Say.table_blank: (blank)": "(vide)",
  "deps/extra/data_table/data_table.Say.table_loading: Loading…": "Chargement…",
  "deps/extra/data_table/data_table.Say.table_no_rows: Nothing here yet": "Rien pour l’instant",
  "deps/extra/data_table/data_table.Say.table_no_matches: No results": "Aucun résultat",
  "deps/extra/data_table/data_table.Say.table_no_matches_hint: Try other words, or fewer filters.": "Essayez d’autres mots, ou moins de filtres.",
  "deps/extra/data_table/data_table.Say.table_clear_filters: Clear filters": "Effacer les filtres",
  "deps/extra/data_table/data_table.Say.table_select_row: Select {row}": "Sélectionner {row}",
  "deps/extra/data_table/data_table.Say.table_select_page: Select all rows shown": "Sélectionner les lignes affichées",
  "deps/extra/data_table/data_table.Say.table_select_all: Select all {total, number}": "Tout sélectionner ({total, number})",
  "deps/extra/data_table/data_table.Say.table_selected: {count, number} of {total, number} selected": "Sélection : {count, number} sur {total, number}",
  "deps/extra/data_table/data_table.Say.table_clear_selection: Clear selection": "Effacer la sélection",
  "deps/extra/data_table/data_table.Say.table_showing: {first, number}–{last, number} of {total, number}": "{first, number}–{last, number} sur {total, number}",
  "deps/extra/data_table/data_table.Say.table_page_size: Rows per page": "Lignes par page",
  "deps/extra/data_table/pagination.Say.pagination_pages: Pages": "Pages",
  "deps/extra/data_table/pagination.Say.pagination_page: Page {page, number}": "Page {page, number}",
  "deps/extra/data_table/pagination.Say.pagination_number: {page, number}": "{page, number}",
  "deps/extra/data_table/pagination.Say.pagination_previous: Previous page": "Page précédente",
  "deps/extra/data_table/pagination.Say.pagination_next: Next page": "Page suivante",
  "site/src/partners_screen.Say.longest_vacation: {count, plural, one {# day off} other {Up to # days off}}": "{count, plural, one {# jour de congé} other {Jusqu’à # jours de congé}}",
  "site/src/partners_screen.Say.found: {count} of {total, plural, one {# match} other {# matches}}": "{count, plural, one {# ferme compatible} other {# fermes compatibles}} sur {total}",
  "site/src/partners_screen.Say.too_long: {count, plural, one {# match is} other {# matches are}} free then, but there's no room for a return visit that long. Try fewer days.": "{count, plural, one {# ferme compatible est libre} other {# fermes compatibles sont libres}} à ces dates, mais un remplacement en retour aussi long n’est pas possible. Essayez avec moins de jours.",
  "site/src/partners_screen.Say.own_visit: Your own agreed visit is in the way: {dates}.": "Ces dates chevauchent l’un de vos remplacements convenus : {dates}.",
  "site/src/partners_screen.Say.own_dry_period: Your own dry period is in the way: {dates}.": "Ces dates chevauchent votre propre tarissement : {dates}.",
  "site/src/people_screen.Say.make: Make {role}": "Nommer {role}",
  "site/src/people_screen.Say.make_person: Make {email} {role}": "Nommer {email} {role}",
  "site/src/schedule_views.Say.milks_for_you: {name} milks for you": "{name} vous remplace",
  "site/src/schedule_views.Say.you_milk_for: You milk for {name}": "Vous remplacez {name}",
  "site/src/schedule_views.Say.they_give_more: Remainder: {name} gives {count, plural, one {# milking} other {# milkings}} more than you.": "Reliquat : {name} assure {count, plural, one {# traite} other {# traites}} de plus que vous.",
  "site/src/schedule_views.Say.you_give_more: Remainder: you give {count, plural, one {# milking} other {# milkings}} more than {name}.": "Reliquat : vous assurez {count, plural, one {# traite} other {# traites}} de plus que {name}.",
  "site/src/planner.Say.possible: Possible days: {dates}": "Jours possibles : {dates}",
  "site/src/planner.Say.at_most: The debt allows a payback of {count, plural, one {# day} other {up to # days}}.": "La dette permet un rattrapage de {count, plural, one {# jour} other {# jours au plus}}.",
  "site/src/request_card.Say.proposes: {name} proposes these dates": "{name} propose ces dates",
  "site/src/request_card.Say.asks_to_move: {name} asks to change the dates": "{name} demande à changer les dates",
  "site/src/request_card.Say.asks_to_call_off: {name} asks to call this exchange off": "{name} demande à annuler cet échange",
  "site/src/request_card.Say.asks_to_cut_short: {name} asks to cut a visit short": "{name} demande à écourter un remplacement",
  "site/src/request_card.Say.asks_to_drop: {name} asks to drop a visit": "{name} demande à supprimer un remplacement",
  "site/src/request_card.Say.waiting_for: Waiting for {name} to answer.": "{name} n’a pas encore répondu.",
  "site/src/request_card.Say.proposes_payback: {name} proposes this payback": "{name} propose ce rattrapage",
  "site/src/request_card.Say.asks_to_record: {name} asks to record missed milkings": "{name} demande à noter des traites manquées",
  "site/src/request_card.Say.recount: Missed milkings for {dates}: {asked}, in place of {recorded}.": "Traites manquées ({dates}) : {asked}, au lieu de {recorded}.",
  "site/src/request_card.Say.with_count: {request} ({count} for {dates})": "{request} ({count} sur la période {dates})",
  "site/src/request_card.Say.will_go: {request}. If you go ahead, that request is replaced, and can no longer be accepted.": "{request}. Si vous continuez, cette demande sera remplacée et ne pourra plus être acceptée.",
  "site/src/thread_view.Say.proposed: Dates proposed: {first} and {second}": "Dates proposées : {first} et {second}",
  "site/src/thread_view.Say.kept_both: Resulting dates: {first} and {second}": "Dates résultantes : {first} et {second}",
  "site/src/thread_view.Say.kept_one: Resulting dates: {dates}": "Dates résultantes : {dates}",
  "site/src/thread_view.Say.proposed_payback: Payback proposed: {dates}": "Rattrapage proposé : {dates}",
  "site/src/thread_view.Say.asked_to_record: Asked to record {count, plural, one {# missed milking} other {# missed milkings}} for {dates}": "Demande de noter {count, plural, one {# traite manquée} other {# traites manquées}} : {dates}",
  "site/src/words.Say.milkings_per_day: {count, plural, one {# milking a day} other {# milkings a day}}": "{count, plural, one {# traite par jour} other {# traites par jour}}",
  "site/src/words.Say.days: {count, plural, one {# day} other {# days}}": "{count, plural, one {# jour} other {# jours}}",
  "site/src/words.Say.goats: {count, plural, one {# goat} other {# goats}}": "{count, plural, one {# chèvre} other {# chèvres}}",
  "site/src/words.Say.milkings: {count, plural, one {# milking} other {# milkings}}": "{count, plural, one {# traite} other {# traites}}",
  "site/src/words.Say.km: About {count} km": "Environ {count} km",
  "site/src/words.Say.weekdays: {first} to {last}": "du {first} au {last}",
  "site/src/words.Say.in_paybacks: Paybacks: {count} of these": "dont {count} en rattrapage",
  "site/src/words.Say.missed: {count, plural, one {# milking missed} other {# milkings missed}}": "{count, plural, one {# traite manquée} other {# traites manquées}}",
  "site/src/debt_views.Say.they_owe: {name} owes you {count, plural, one {# milking} other {# milkings}}.": "{name} vous doit {count, plural, one {# traite} other {# traites}}.",
  "site/src/debt_views.Say.you_owe: You owe {name} {count, plural, one {# milking} other {# milkings}}.": "Vous devez {count, plural, one {# traite} other {# traites}} à {name}.",
  "site/src/debt_views.Say.they_would_owe: After this, {name} would owe you {count, plural, one {# milking} other {# milkings}}.": "Ensuite, {name} vous devrait {count, plural, one {# traite} other {# traites}}.",
  "site/src/debt_views.Say.you_would_owe: After this, you would owe {name} {count, plural, one {# milking} other {# milkings}}.": "Ensuite, vous devriez {count, plural, one {# traite} other {# traites}} à {name}.",
  "site/src/missed_buttons.Say.record: Record missed milkings for {dates}": "Noter des traites manquées ({dates})",
  "site/src/missed_buttons.Say.limits: Enter a number from 0 to {most}. It replaces the {recorded} that's recorded, so it has to differ.": "Saisissez un nombre de 0 à {most}. Il remplace celui qui est noté ({recorded}), et doit donc en différer.",
  "document: Milking Weeks": "Semaines de traite",
  "text: This isn't valid.": "Cette valeur n’est pas valide.",
  "text: Enter a whole number.": "Saisissez un nombre entier.",
  "text: Enter a date.": "Saisissez une date.",
  "text: Choose one of the options.": "Choisissez l’une des options.",
  "text: Part of this form may not have loaded. Continue anyway?": "Ce formulaire n’est peut-être pas entièrement chargé. Continuer quand même ?",
  "text: This form hasn't finished loading. Please try again.": "Ce formulaire n’a pas fini de charger. Veuillez réessayer.",
  "text: Keep mine": "Garder ma version",
  "text: Use theirs": "Prendre l’autre version",
  "text: This changed while you were editing.": "Ceci a changé pendant votre saisie.",
  "text: This page changed before you could answer “{text}”": "La page a changé avant votre réponse à « {text} »",
  "text: Signing out. Please keep this page open while your changes are sent.": "Déconnexion en cours. Gardez cette page ouverte pendant l’envoi de vos modifications.",
  "text: You're signed out on this device. Waiting for the server.": "La session est fermée sur cet appareil. En attente du serveur.",
  "text: There's nothing at this address.": "Il n’y a rien à cette adresse.",
  "text: That wasn't saved, because the server can't be reached. Please try again.": "Rien n’a été enregistré, car le serveur est injoignable. Veuillez réessayer.",
  "text: Something wasn't saved, because you were being signed in or out. Please try again.": "Une modification n’a pas été enregistrée, car une connexion ou une déconnexion était en cours. Veuillez réessayer.",
  "text: {reason} An earlier try may have been saved, so please check.": "{reason} Un essai précédent a peut-être été enregistré. Veuillez vérifier.",
  "text: Part of it may have been done, so please check.": "Une partie a peut-être été effectuée. Veuillez vérifier.",
  "text: That wasn't saved, because this has changed since you opened it. Please check it and try again.": "Rien n’a été enregistré, car ceci a changé depuis son ouverture. Vérifiez, puis réessayez.",
  "text: A change wasn't kept, because its item has been closed, replaced or removed.": "Une modification n’a pas été conservée, car l’élément a été fermé, remplacé ou supprimé.",
  "text: Waiting for the server. Please keep this page open.": "En attente du serveur. Gardez cette page ouverte.",
  "text: This page couldn't be brought up to date. It will keep trying.": "Cette page n’a pas pu être actualisée. Elle va réessayer.",
  "text: It will keep trying.": "Elle va réessayer.",
  "text: That was saved, but this page couldn't be brought up to date. {reason}": "C’est enregistré, mais la page n’a pas pu être actualisée. {reason}",
  "text: A change made by the previous account may or may not have been saved.": "Une modification du compte précédent n’a peut-être pas été enregistrée.",
  "text: Your last change may not have been saved before you left. Please check.": "Votre dernière modification n’a peut-être pas été enregistrée avant votre départ. Veuillez vérifier.",
  "text: Your last change wasn't saved before you left.": "Votre dernière modification n’a pas été enregistrée avant votre départ.",
  "text: There have been too many tries. Please wait a while, and try again.": "Il y a eu trop d’essais. Patientez un moment, puis réessayez.",
  "text: Your earlier try was saved, so this one wasn't sent. Please check.": "Votre essai précédent a été enregistré, celui-ci n’a donc pas été envoyé. Veuillez vérifier.",
  "text: Your earlier try may have been saved, so this one wasn't sent. Please check, and try again if you still need to.": "Votre essai précédent a peut-être été enregistré, celui-ci n’a donc pas été envoyé. Vérifiez, puis réessayez si besoin.",
  "text: That didn't get through, and wasn't saved. Please try again.": "L’envoi a échoué, et rien n’a été enregistré. Veuillez réessayer.",
  "text: This page is out of date. Please reload it.": "Cette page n’est plus à jour. Veuillez la recharger.",
  "text: That was saved, but this page is out of date. Please reload it.": "C’est enregistré, mais cette page n’est plus à jour. Veuillez la recharger.",
  "text: That was saved, but the server's reply was lost. Please reload the page.": "C’est enregistré, mais la réponse du serveur s’est perdue. Veuillez recharger la page.",
  "text: The server isn't answering, so your change may not have been saved. This page will keep checking.": "Le serveur ne répond pas : votre modification n’a peut-être pas été enregistrée. La page continue de vérifier.",
  "text: The change that this page was checking on was saved after all.": "La modification en attente a finalement été enregistrée.",
  "text: That was the same as your earlier try, so it's been saved only once.": "Cet envoi était identique au précédent, il n’a donc été enregistré qu’une fois.",
  "text: The server refused to sign you out, so you may still be signed in.": "Le serveur a refusé la déconnexion : votre session est peut-être encore ouverte.",
  "text: The server didn't answer. Please try again.": "Le serveur n’a pas répondu. Veuillez réessayer.",
  "text: You're signed in now. Please try again.": "Votre session est maintenant ouverte. Veuillez réessayer.",
  "text: Done": "Terminé",
  "text: Enter the year in full.": "Saisissez l’année en entier.",
  "text: Dismiss": "Fermer",
  "text: This page has changed, and your text may not have been saved. You had typed: “{text}”": "La page a changé, et votre texte n’a peut-être pas été enregistré. Vous aviez saisi : « {text} »",
  "text: This page changed as it loaded, so nothing was done. Please try again.": "La page a changé pendant son chargement, rien n’a donc été fait. Veuillez réessayer.",
  "text: Some of what you typed was missed while the form was busy. Please check the form before you send it.": "Une partie de votre saisie a été perdue pendant que le formulaire était occupé. Vérifiez-le avant de l’envoyer.",
  "text: The form was busy, so it didn't take what you typed: “{text}”": "Le formulaire était occupé, et n’a pas pris votre saisie : « {text} »",
  "text: The form was busy, so your last press didn't count.": "Le formulaire était occupé, votre dernier clic n’a donc pas compté.",
  "text: That could be two numbers. Write {whole} or {decimal}.": "Ce nombre est ambigu. Écrivez {whole} ou {decimal}.",
  "text: You typed {typed}, which this field would take for {value}.": "Vous avez saisi {typed}, que ce champ lirait comme {value}.",
  "text: This is required.": "Ce champ est obligatoire.",
  "text: This changed to “{text}” while you were editing.": "Ceci est devenu « {text} » pendant votre saisie.",
  "text: That changed just as you pressed it, so nothing was done. Please check it and press again.": "Ceci a changé au moment de votre clic, rien n’a donc été fait. Vérifiez, puis recommencez.",
  "text: Some changes haven't been saved. Sign out anyway?": "Des modifications ne sont pas enregistrées. Se déconnecter quand même ?",
  "text: Please sign in.": "Veuillez vous connecter.",
  "text: The server refused that.": "Le serveur a refusé cette action.",
  "text: Something went wrong.": "Une erreur s’est produite.",
  "text: The server can't be reached. Please try again.": "Le serveur est injoignable. Veuillez réessayer.",
  "text: This may or may not have been saved. Please check.": "Ceci n’a peut-être pas été enregistré. Veuillez vérifier.",
  "text: This page did not load fully.": "Cette page ne s’est pas entièrement chargée.",
  "text: Reload": "Recharger",
  "text: (what you haven't saved will be lost)": "(ce qui n’est pas enregistré sera perdu)",
  "text: What you had typed here has been put back.": "Votre saisie a été rétablie.",
  "text: Give a reason of up to 500 characters.": "Indiquez un motif de 500 caractères au plus.",
  "text: Enter a name of up to 100 characters.": "Saisissez un nom de 100 caractères au plus.",
  "text: Write a message of up to 2,000 characters.": "Écrivez un message de 2 000 caractères au plus.",
  "text: Choose a department from the list.": "Choisissez un département dans la liste.",
  "text: Keep the address to 300 characters.": "L’adresse est limitée à 300 caractères.",
  "text: Keep the phone number to 40 characters.": "Le numéro est limité à 40 caractères.",
  "text: Keep this to 5,000 characters.": "Ce texte est limité à 5 000 caractères.",
  "text: Keep this to 1,000 characters.": "Ce texte est limité à 1 000 caractères.",
  "text: Tick at least one kind of parlor that you can run.": "Cochez au moins une installation que vous maîtrisez.",
  "text: Enter a town of up to 80 characters.": "Saisissez une commune de 80 caractères au plus.",
  "text: Enter a number of goats from 1 to 9,999.": "Saisissez un nombre de chèvres entre 1 et 9 999.",
  "text: Choose from 1 to 3 milkings a day.": "Choisissez de 1 à 3 traites par jour.",
  "text: Enter a farm name of up to 80 characters.": "Saisissez un nom de ferme de 80 caractères au plus.",
  "text: Your account": "Votre compte",
  "text: Current password": "Mot de passe actuel",
  "text: New password": "Nouveau mot de passe",
  "text: Change password": "Changer le mot de passe",
  "text: Your password has been changed.": "Votre mot de passe a été changé.",
  "text: Go to the first page": "Aller à l’accueil",
  "text: Earlier months": "Mois précédents",
  "text: Later months": "Mois suivants",
  "text: Change": "Modifier",
  "text: Remove this dry period?": "Supprimer ce tarissement ?",
  "text: Remove it": "Oui, supprimer",
  "text: Remove": "Supprimer",
  "text: Change a dry period": "Modifier un tarissement",
  "text: First day": "Premier jour",
  "text: Last day": "Dernier jour",
  "text: Cancel": "Annuler",
  "text: Save": "Enregistrer",
  "text: When does your whole herd stop being milked? These are the only days on which you can be asked to go away.": "Quand tout votre troupeau est-il tari ? Ce sont les seuls jours où l’on peut vous demander d’aller traire ailleurs.",
  "text: You have no dry period to come. Add one to find partners.": "Vous n’avez aucun tarissement à venir. Ajoutez-en un pour trouver des partenaires.",
  "text: First dry day": "Premier jour sans traite",
  "text: Last dry day": "Dernier jour sans traite",
  "text: Add a dry period": "Ajouter un tarissement",
  "text: Their farm": "Sa ferme",
  "text: Ask to call this exchange off?": "Demander l’annulation de cet échange ?",
  "text: The agreed dates stand unless you both accept this.": "Sans votre accord à tous les deux, les dates convenues restent valables.",
  "text: Ask": "Demander",
  "text: Ask to call it off": "Demander l’annulation",
  "text: Call it off alone": "Annuler unilatéralement",
  "text: Call this exchange off alone?": "Annuler cet échange unilatéralement ?",
  "text: This takes effect at once, and can't be undone.": "L’effet est immédiat et définitif.",
  "text: Confirm": "Confirmer",
  "text: Cut this visit short alone": "Écourter unilatéralement ce remplacement",
  "text: Drop the next visit alone": "Supprimer unilatéralement le prochain remplacement",
  "text: This farmer's account is disabled, so they can't answer you.": "Le compte de cet éleveur est désactivé. Il ne peut donc pas vous répondre.",
  "text: You can give up the days that are still to come without them.": "Vous pouvez renoncer sans son accord aux jours à venir.",
  "text: Ask to cut this visit short": "Demander à écourter ce remplacement",
  "text: Cut this visit short": "Écourter ce remplacement",
  "text: New last day": "Nouveau dernier jour",
  "text: Choose today or a later day, before the visit's present last day.": "Choisissez aujourd’hui ou un jour suivant, avant le dernier jour actuel du remplacement.",
  "text: Ask to drop the next visit": "Demander à supprimer le prochain remplacement",
  "text: Drop the next visit": "Supprimer le prochain remplacement",
  "text: A visit that's dropped can't be brought back.": "Un remplacement supprimé ne peut pas être rétabli.",
  "text: Dropped": "Supprimé",
  "text: Agreed dates": "Dates convenues",
  "text: These visits won't take place": "Ces remplacements n’auront pas lieu",
  "text: Suggest other dates": "Proposer d’autres dates",
  "text: My farm": "Ma ferme",
  "text: Register your farm": "Inscrivez votre ferme",
  "text: Details": "Description",
  "text: Dry periods": "Tarissements",
  "text: Handover notes": "Consignes",
  "text: Your adviser has sent your farm back": "Votre conseiller vous demande de revoir votre fiche",
  "text: Ask for approval again": "Redemander la validation",
  "text: Waiting for approval": "À valider",
  "text: Approved": "Validée",
  "text: Sent back": "À revoir",
  "text: Account disabled": "Compte désactivé",
  "text: Herd": "Troupeau",
  "text: Milking": "Rythme",
  "text: Parlor": "Installation",
  "text: Can run": "Maîtrise",
  "text: Farms": "Fermes",
  "text: No farm is waiting for you.": "Aucune ferme n’attend votre avis.",
  "text: Review this farm": "Examiner cette ferme",
  "text: All farms": "Toutes les fermes",
  "text: No farm has been registered yet.": "Aucune ferme n’est encore inscrite.",
  "text: Farm": "Ferme",
  "text: Goats": "Chèvres",
  "text: Next dry period": "Prochain tarissement",
  "text: Status": "Statut",
  "text: Describe my farm": "Décrire ma ferme",
  "text: Say when your herd rests": "Indiquez vos dates de tarissement",
  "text: Get your adviser's approval": "Faites valider votre ferme",
  "text: Propose an exchange": "Proposez un échange",
  "text: Find a partner": "Trouver un partenaire",
  "text: A partner can read these from when you both agree to an exchange until it's over. Nobody else can, not even your adviser.": "Votre partenaire peut lire ces consignes dès qu’un échange est convenu, et jusqu’à sa fin. Personne d’autre ne les voit, pas même votre conseiller.",
  "text: Your notes have been saved.": "Vos consignes sont enregistrées.",
  "text: Phone": "Téléphone",
  "text: Address": "Adresse",
  "text: Milking instructions": "Consignes de traite",
  "text: Milking times, feed, the wash cycle, milk collection, the vet, where the keys are…": "Horaires, ration, lavage, passage du laitier, vétérinaire, emplacement des clés…",
  "text: Save my notes": "Enregistrer mes consignes",
  "text: Their handover notes": "Ses consignes",
  "text: Your partner hasn't written any yet.": "Votre partenaire n’en a pas encore écrit.",
  "text: Write your own notes for them": "Rédiger vos propres consignes",
  "text: You see each other's phone, address and instructions while an exchange is agreed and not yet over.": "Téléphone, adresse et consignes sont partagés dès que l’échange est convenu, et jusqu’à sa fin.",
  "text: My year": "Mon année",
  "text: Waiting for your answer": "En attente de votre réponse",
  "text: Agreed exchanges": "Échanges convenus",
  "text: Your proposals": "Vos propositions",
  "text: Earlier exchanges": "Anciens échanges",
  "text: Days off to come": "Jours de congé à venir",
  "text: Milkings you get": "Traites reçues",
  "text: Milkings you give": "Traites données",
  "text: The milkings are those of all your agreed exchanges, past and to come.": "Les traites sont celles de tous vos échanges convenus, passés et à venir.",
  "text: Extra milkings you give": "Traites données en plus",
  "text: Extra milkings you get": "Traites reçues en plus",
  "text: Remainder": "Reliquat",
  "text: Sign out": "Se déconnecter",
  "text: Account menu": "Menu du compte",
  "text: Milking Weeks": "Semaines de traite",
  "text: Partners": "Partenaires",
  "text: Exchanges": "Échanges",
  "text: People": "Comptes",
  "text: Sign in again": "Se reconnecter",
  "text: Nobody has proposed an exchange yet.": "Personne n’a encore proposé d’échange.",
  "text: Days of vacation": "Jours de vacances",
  "text: Milkings traded": "Traites échangées",
  "text: Visit to": "Remplacement à",
  "text: Return visit to": "En retour à",
  "text: Why not": "Motif",
  "text: Distance": "Distance",
  "text: Farms that don't match": "Fermes non compatibles",
  "text: Same department": "Même département",
  "text: See the proposal": "Voir la proposition",
  "text: Propose dates": "Proposer des dates",
  "text: You": "Vous",
  "text: Them": "Partenaire",
  "text: Farms whose herds rest while yours is in milk, and the other way round. You can each run the other's parlor.": "Leur troupeau est tari quand le vôtre est en lactation, et inversement. Chacun maîtrise l’installation de l’autre.",
  "text: No farm matches yours yet. Check that your dry periods are up to date, and look again as more farms join.": "Aucune ferme n’est encore compatible avec la vôtre. Vérifiez vos dates de tarissement, et revenez quand d’autres seront inscrites.",
  "text: You'll see your partners here once an adviser has approved your farm.": "Vos partenaires apparaîtront ici dès qu’un conseiller aura validé votre ferme.",
  "text: You can't run their parlor": "Vous ne maîtrisez pas son installation",
  "text: They can't run your parlor": "Ne maîtrise pas votre installation",
  "text: No dates suit you both": "Aucune date ne convient aux deux",
  "text: Invite someone": "Inviter quelqu’un",
  "text: Their name": "Son nom",
  "text: Their email": "Son e-mail",
  "text: Their role": "Son rôle",
  "text: An admin can demote or disable any other admin, including you.": "Un administrateur peut rétrograder ou désactiver tout autre administrateur, vous compris.",
  "text: Invite": "Inviter",
  "text: invited": "invitation envoyée",
  "text: Enable": "Réactiver",
  "text: Disable": "Désactiver",
  "text: Delete": "Supprimer",
  "text: farmer": "éleveur",
  "text: adviser": "conseiller",
  "text: admin": "administrateur",
  "text: Proposed": "Proposé",
  "text: Completed": "Terminé",
  "text: Under way": "En cours",
  "text: Agreed": "Convenu",
  "text: Declined": "Refusé",
  "text: Withdrawn": "Retiré",
  "text: Called off": "Annulé",
  "text: Your vacation": "Vos vacances",
  "text: An even trade, with no remainder.": "Un échange équilibré, sans reliquat.",
  "text: A visit that has begun can't be moved.": "Un remplacement commencé ne peut plus être décalé.",
  "text: Some of these days aren't possible. Move this visit, or make the exchange shorter.": "Certains de ces jours ne sont pas possibles. Décalez ce remplacement, ou raccourcissez l’échange.",
  "text: Some of these days aren't possible. Choose another start.": "Certains de ces jours ne sont pas possibles. Choisissez un autre début.",
  "text: In the first calendar, pick a first and a last day. In the second, pick only a start.": "Dans le premier calendrier, choisissez un premier et un dernier jour. Dans le second, seulement le début.",
  "text: Starts on": "À partir du",
  "text: Sized to match": "Durée calculée",
  "text: Fill in all three dates, with the first day before the last.": "Renseignez les trois dates, le premier jour précédant le dernier.",
  "text: One visit has begun, so give the other a length that matches it.": "Un remplacement a commencé. Donnez à l’autre une durée qui lui correspond.",
  "text: Send these dates": "Envoyer ces dates",
  "text: There's already a proposal between your two farms. Settle that one first.": "Une proposition est déjà en cours entre vos deux fermes. Réglez-la d’abord.",
  "text: Back to the exchange": "Retour à l’échange",
  "text: Your farm has been saved.": "Votre ferme est enregistrée.",
  "text: Farm name": "Nom de la ferme",
  "text: Town": "Commune",
  "text: Goats in milk": "Chèvres à la traite",
  "text: Milkings per day": "Traites par jour",
  "text: Your parlor": "Votre installation",
  "text: Parlors that you can run on your own": "Installations que vous maîtrisez en autonomie",
  "text: About the farm": "Présentation de la ferme",
  "text: Breed, cheese making, where a helper would stay… Other farmers can read this.": "Race, fromagerie, logement du remplaçant… Les autres éleveurs peuvent lire ce texte.",
  "text: If you change anything but the number of goats or the description, your farm waits for approval again.": "Si vous modifiez autre chose que le nombre de chèvres ou la présentation, votre ferme devra être validée à nouveau.",
  "text: Save my farm": "Enregistrer ma ferme",
  "text: Department": "Département",
  "text: You've proposed these dates": "Vous avez proposé ces dates",
  "text: You've asked to call this exchange off": "Vous avez demandé à annuler cet échange",
  "text: You've asked to change the dates": "Vous avez demandé à changer les dates",
  "text: You've asked to cut a visit short": "Vous avez demandé à écourter un remplacement",
  "text: You've asked to drop a visit": "Vous avez demandé à supprimer un remplacement",
  "text: Accept": "Accepter",
  "text: Decline this request?": "Refuser cette demande ?",
  "text: Decline it": "Oui, refuser",
  "text: Decline": "Refuser",
  "text: Withdraw": "Retirer ma demande",
  "text: This can't be accepted now.": "Cette demande ne peut pas être acceptée en l’état.",
  "text: Forgot your password?": "Mot de passe oublié ?",
  "text: Email": "E-mail",
  "text: Send a link": "Envoyer un lien",
  "text: If that address has an account, a link is on its way. We send at most one every ten minutes. If your invitation has expired, ask to be invited again.": "Si un compte existe à cette adresse, un lien est en route. Nous en envoyons au plus un toutes les dix minutes. Si votre invitation a expiré, demandez-en une nouvelle.",
  "text: Back": "Retour",
  "text: Choose a password": "Choisissez un mot de passe",
  "text: Your password has been set.": "Votre mot de passe est enregistré.",
  "text: Sign in with it": "Se connecter avec ce mot de passe",
  "text: Password": "Mot de passe",
  "text: Set password": "Enregistrer le mot de passe",
  "text: Get a new link": "Recevoir un nouveau lien",
  "text: The farm is approved.": "La ferme est validée.",
  "text: Approve this farm": "Valider cette ferme",
  "text: Send it back…": "Renvoyer la fiche…",
  "text: Send this farm back": "Renvoyer cette fiche",
  "text: It won't be offered to other farmers. Exchanges that are already agreed will stand.": "La ferme ne sera pas proposée aux autres éleveurs. Les échanges déjà convenus restent valables.",
  "text: The farm has been sent back.": "La fiche a été renvoyée.",
  "text: What should the farmer do?": "Que doit faire l’éleveur ?",
  "text: Send back": "Renvoyer",
  "text: This farmer hasn't entered a dry period to come.": "Aucun tarissement à venir n’a été saisi.",
  "text: Another adviser has to review your own farm.": "Votre propre ferme doit être examinée par un autre conseiller.",
  "text: Welcome": "Bienvenue",
  "text: Sign in": "Se connecter",
  "text: Create an account": "Créer un compte",
  "text: Your session has ended.": "Votre session a pris fin.",
  "text: Continue as a visitor": "Continuer sans compte",
  "text: Your account may have been created. If you can't sign in, try again.": "Votre compte a peut-être été créé. Si la connexion échoue, réessayez.",
  "text: Name": "Nom",
  "text: We've emailed you a code.": "Nous vous avons envoyé un code par e-mail.",
  "text: Code": "Code",
  "text: Join": "S’inscrire",
  "text: Messages and history": "Messages et historique",
  "text: Your message": "Votre message",
  "text: Send": "Envoyer",
  "text: Asked to call the exchange off": "Annulation demandée",
  "text: Asked to cut a visit short": "Demande d’écourter un remplacement",
  "text: Asked to drop a visit": "Demande de supprimer un remplacement",
  "text: Called the exchange off alone": "Échange annulé unilatéralement",
  "text: Cut a visit short alone": "Remplacement écourté unilatéralement",
  "text: Dropped a visit alone": "Remplacement supprimé unilatéralement",
  "text: Request accepted": "Demande acceptée",
  "text: Request declined": "Demande refusée",
  "text: Request withdrawn": "Demande retirée",
  "text: This request was replaced, and no longer stands.": "Cette demande a été remplacée et n’est plus valable.",
  "text: Replace the open request?": "Remplacer la demande en cours ?",
  "text: Replace it": "Oui, remplacer",
  "text: Today": "Aujourd’hui",
  "text: Herd dry": "Tarissement",
  "text: You milk for them": "Vous remplacez",
  "text: Herd in milk": "Lactation",
  "text: Your year": "Votre année",
  "text: Vacation": "Vacances",
  "text: Your partner's year": "L’année de votre partenaire",
  "text: When your goats rest, give another farmer a vacation.": "Vos chèvres sont taries ? Offrez des vacances à un autre éleveur.",
  "text: When theirs rest, they come and milk for you. No money changes hands: one milking pays for another.": "Quand les siennes le seront, il viendra traire chez vous. Pas d’argent en jeu : une traite en paie une autre.",
  "text: You only go away while your own herd is dry.": "Vous n’allez traire ailleurs que pendant votre tarissement.",
  "text: You only milk in a parlor that you can run.": "Vous ne trayez que sur une installation que vous maîtrisez.",
  "text: Your cooperative's adviser approves every farm.": "Le conseiller de votre coopérative valide chaque ferme.",
  "text: No date moves unless you both agree.": "Aucune date ne bouge sans votre accord à tous les deux.",
  "text: Hand milking": "Traite à la main",
  "text: Bucket milker": "Pot trayeur",
  "text: Parallel parlor": "Traite par l’arrière",
  "text: Herringbone parlor": "Salle en épi",
  "text: Tunnel parlor": "Salle en tunnel",
  "text: Rotary parlor": "Salle rotative",
  "text: No matches": "Aucun résultat",
  "text: Suggestions": "Suggestions",
  "text: OK": "OK",
  "text: Notifications": "Notifications",
  "text: This browser is too old for this page, so parts of it may not work.": "Ce navigateur est trop ancien : certaines parties de la page risquent de ne pas fonctionner.",
  "text: A dry period can't be longer than a year.": "Un tarissement ne peut pas durer plus d’un an.",
  "text: A farm can't be removed.": "Une ferme ne peut pas être supprimée.",
  "text: A farm can't change department until every agreed visit to it has ended.": "Une ferme ne peut pas changer de département tant qu’un remplacement convenu n’y est pas terminé.",
  "text: A farm's milkings per day have changed, so choose the dates again.": "Le nombre de traites par jour d’une des fermes a changé. Choisissez à nouveau les dates.",
  "text: A password has to be 1 to 4,096 bytes.": "Un mot de passe doit compter de 1 à 4 096 octets.",
  "text: A service that this site needs isn't available. Please try again.": "Un service dont ce site a besoin est indisponible. Veuillez réessayer.",
  "text: A visit can't start before tomorrow.": "Un remplacement ne peut pas commencer avant demain.",
  "text: An adviser has to approve your farm first.": "Un conseiller doit d’abord valider votre ferme.",
  "text: An exchange can't be called off once a visit has begun.": "Un échange ne peut plus être annulé dès qu’un remplacement a commencé.",
  "text: Until a visit has begun, an exchange can only be moved or called off.": "Tant qu’aucun remplacement n’a commencé, un échange peut seulement être décalé ou annulé.",
  "text: The visit has begun, so it can't be dropped.": "Le remplacement a commencé, et ne peut donc plus être supprimé.",
  "text: Only the visit that's under way can be cut short.": "Seul le remplacement en cours peut être écourté.",
  "text: The new last day has passed.": "Le nouveau dernier jour est passé.",
  "text: Days have been given up, so a visit that's moved has to keep its length.": "L’échange a été écourté. Un remplacement décalé doit donc garder sa durée.",
  "text: The two visits don't balance.": "Les deux remplacements ne s’équilibrent pas.",
  "text: Both farms have to be approved by an adviser first.": "Les deux fermes doivent d’abord être validées par un conseiller.",
  "text: Enter dates within the next two years.": "Saisissez des dates dans les deux ans à venir.",
  "text: Nothing is agreed yet, so there's nothing to call off.": "Rien n’est encore convenu, il n’y a donc rien à annuler.",
  "text: Only your partner can answer your request.": "C’est à votre partenaire de répondre à votre demande.",
  "text: Your partner can answer, so you have to ask them.": "Votre partenaire peut répondre. Vous devez donc lui demander son accord.",
  "text: A visit can only be moved if you both agree.": "Un remplacement ne peut être décalé qu’avec votre accord à tous les deux.",
  "text: Register your farm first.": "Inscrivez d’abord votre ferme.",
  "text: Sign in again first.": "Reconnectez-vous d’abord.",
  "text: That account has been disabled.": "Ce compte a été désactivé.",
  "text: That account needs a code to sign in, and this page can't take one.": "Ce compte demande un code de connexion, que cette page ne permet pas de saisir.",
  "text: That change doesn't fit a visit that you've agreed to. First ask your partner to move it or call it off.": "Cette modification est incompatible avec un remplacement convenu. Demandez d’abord à votre partenaire de le décaler ou de l’annuler.",
  "text: That change doesn't fit a visit that you've agreed to. First ask your partner to call it off.": "Cette modification est incompatible avec un remplacement convenu. Demandez d’abord à votre partenaire de l’annuler.",
  "text: That change doesn't fit a visit that you've agreed to. First ask your partner to move it or drop it.": "Cette modification est incompatible avec un remplacement convenu. Demandez d’abord à votre partenaire de le décaler ou de le supprimer.",
  "text: That change doesn't fit a visit that you've agreed to. First ask your partner to drop it.": "Cette modification est incompatible avec un remplacement convenu. Demandez d’abord à votre partenaire de le supprimer.",
  "text: That change doesn't fit a visit that you've agreed to. To keep it, save the old and new dry days together as one period, ask your partner to move the visit to the new days, and then take the old days off. Or ask your partner to call it off.": "Cette modification est incompatible avec un remplacement convenu. Pour le conserver, enregistrez ensemble les anciens et les nouveaux jours en un seul tarissement, demandez à votre partenaire de décaler le remplacement vers les nouveaux jours, puis retirez les anciens. Sinon, demandez à votre partenaire de l’annuler.",
  "text: That change doesn't fit a visit that you've agreed to. To keep it, save the old and new dry days together by adding a second period, ask your partner to move the visit to the new days, and then take the old days off. Or ask your partner to call it off.": "Cette modification est incompatible avec un remplacement convenu. Pour le conserver, enregistrez ensemble les anciens et les nouveaux jours en ajoutant un second tarissement, demandez à votre partenaire de décaler le remplacement vers les nouveaux jours, puis retirez les anciens. Sinon, demandez à votre partenaire de l’annuler.",
  "text: That change doesn't fit a visit that you've agreed to. To keep it, save the old and new dry days together as one period, ask your partner to move the visit to the new days, and then take the old days off. Or ask your partner to drop it.": "Cette modification est incompatible avec un remplacement convenu. Pour le conserver, enregistrez ensemble les anciens et les nouveaux jours en un seul tarissement, demandez à votre partenaire de décaler le remplacement vers les nouveaux jours, puis retirez les anciens. Sinon, demandez à votre partenaire de le supprimer.",
  "text: That change doesn't fit a visit that you've agreed to. To keep it, save the old and new dry days together by adding a second period, ask your partner to move the visit to the new days, and then take the old days off. Or ask your partner to drop it.": "Cette modification est incompatible avec un remplacement convenu. Pour le conserver, enregistrez ensemble les anciens et les nouveaux jours en ajoutant un second tarissement, demandez à votre partenaire de décaler le remplacement vers les nouveaux jours, puis retirez les anciens. Sinon, demandez à votre partenaire de le supprimer.",
  "text: That change doesn't fit a visit that you've agreed to. First ask your partner to cut it short.": "Cette modification est incompatible avec un remplacement convenu. Demandez d’abord à votre partenaire de l’écourter.",
  "text: That change doesn't fit a visit that you've agreed to. Ask your partner to cut it short, and try again once it has ended.": "Cette modification est incompatible avec un remplacement convenu. Demandez à votre partenaire de l’écourter, et réessayez quand il sera terminé.",
  "text: That change doesn't fit a visit that you've agreed to. Try again tomorrow, once it has ended.": "Cette modification est incompatible avec un remplacement convenu. Réessayez demain, quand il sera terminé.",
  "text: That change doesn't fit a visit that you've agreed to. Call it off first, which you can do alone.": "Cette modification est incompatible avec un remplacement convenu. Annulez-le d’abord, ce que vous pouvez faire unilatéralement.",
  "text: That change doesn't fit a visit that you've agreed to. Drop it first, which you can do alone.": "Cette modification est incompatible avec un remplacement convenu. Supprimez-le d’abord, ce que vous pouvez faire unilatéralement.",
  "text: That change doesn't fit a visit that you've agreed to. Cut it short first, which you can do alone.": "Cette modification est incompatible avec un remplacement convenu. Écourtez-le d’abord, ce que vous pouvez faire unilatéralement.",
  "text: That change doesn't fit a visit that you've agreed to. Cut it short, which you can do alone, and try again once it has ended.": "Cette modification est incompatible avec un remplacement convenu. Écourtez-le, ce que vous pouvez faire unilatéralement, et réessayez quand il sera terminé.",
  "text: That code is wrong or has expired.": "Ce code est incorrect ou a expiré.",
  "text: That didn't go through, because this has changed since you saw it. Please check it and try again.": "L’action n’a pas abouti, car ceci a changé entre-temps. Vérifiez, puis réessayez.",
  "text: That dry period has been changed or removed since you saw it.": "Ce tarissement a été modifié ou supprimé entre-temps.",
  "text: That dry period is already over.": "Ce tarissement est déjà terminé.",
  "text: That email address already has an account. If it's yours, sign in.": "Un compte existe déjà à cette adresse. Si c’est le vôtre, connectez-vous.",
  "text: That farm isn't open to exchanges.": "Cette ferme n’est pas ouverte aux échanges.",
  "text: That isn't a valid email address.": "Cette adresse e-mail n’est pas valide.",
  "text: That isn't a valid name or email address.": "Ce nom ou cette adresse e-mail n’est pas valide.",
  "text: That isn't your current password.": "Ce n’est pas votre mot de passe actuel.",
  "text: That isn't your password.": "Ce n’est pas votre mot de passe.",
  "text: That name or email address already has an account.": "Un compte existe déjà avec ce nom ou cette adresse.",
  "text: That name or email address already has an account. If it's yours, sign in.": "Un compte existe déjà avec ce nom ou cette adresse. Si c’est le vôtre, connectez-vous.",
  "text: That password is too common.": "Ce mot de passe est trop courant.",
  "text: That runs into another of your dry periods. Change that one instead.": "Ces dates touchent un autre de vos tarissements. Modifiez plutôt celui-là.",
  "text: That's your own farm.": "C’est votre propre ferme.",
  "text: The last day can't be before the first.": "Le dernier jour ne peut pas précéder le premier.",
  "text: The password can't be the name that you sign in with.": "Le mot de passe doit être différent de votre identifiant.",
  "text: The password is too long. It can be at most {count} bytes.": "Le mot de passe est trop long. Il est limité à {count} octets.",
  "text: The password is too long. It can have at most {count} characters.": "Le mot de passe est trop long. Il est limité à {count} caractères.",
  "text: The password is too short. It needs at least {count} characters.": "Le mot de passe est trop court. Il faut au moins {count} caractères.",
  "text: There have been too many attempts. Try again later.": "Il y a eu trop de tentatives. Réessayez plus tard.",
  "text: There's no request to answer.": "Aucune demande n’attend de réponse.",
  "text: There's no such exchange.": "Cet échange n’existe pas.",
  "text: There's no such farm.": "Cette ferme n’existe pas.",
  "text: This exchange is over.": "Cet échange est clos.",
  "text: This farmer's account is disabled.": "Le compte de cet éleveur est désactivé.",
  "text: This link has been used or has expired.": "Ce lien a déjà servi ou a expiré.",
  "text: This site can't send email yet.": "Ce site ne peut pas encore envoyer d’e-mail.",
  "text: This site has no room to save that. Please try again later.": "Ce site n’a plus de place pour enregistrer ceci. Réessayez plus tard.",
  "text: Those are the dates that it already has.": "Ce sont déjà les dates de cet échange.",
  "text: Those details don't match an account.": "Ces identifiants ne correspondent à aucun compte.",
  "text: You aren't allowed to do that.": "Vous n’avez pas le droit de faire cela.",
  "text: You don't have permission to do that.": "Vous n’avez pas le droit de faire cela.",
  "text: There's nothing here.": "Cet élément n’existe pas ou n’existe plus.",
  "text: That account may be in use, so it can't be withdrawn.": "Ce compte est peut-être déjà utilisé, et ne peut donc pas être supprimé.",
  "text: the request is too large": "Ce que vous avez envoyé est trop volumineux.",
  "text: You can only go away during your own dry period.": "Vous ne pouvez aller traire ailleurs que pendant votre tarissement.",
  "text: You can't disable or enable your own account.": "Vous ne pouvez pas désactiver ou réactiver votre propre compte.",
  "text: You can't have more than twelve dry periods to come.": "Vous ne pouvez pas avoir plus de douze tarissements à venir.",
  "text: You don't have enough storage left for that.": "Il ne vous reste pas assez d’espace de stockage.",
  "text: You have another visit agreed on some of those days.": "Vous avez déjà un remplacement convenu sur certains de ces jours.",
  "text: You have no request to withdraw.": "Vous n’avez aucune demande à retirer.",
  "text: You need an invitation to join.": "Il faut une invitation pour s’inscrire.",
  "text: You sign in with your organization's account, so you can't add another way to sign in.": "Vous vous connectez avec le compte de votre organisation, et ne pouvez pas ajouter d’autre moyen de connexion.",
  "text: You've already been invited. To choose a password, open the link in your invitation. If that's lost or has expired, ask to be invited again.": "Vous avez déjà reçu une invitation. Ouvrez son lien pour choisir un mot de passe. S’il est perdu ou a expiré, demandez une nouvelle invitation.",
  "text: You've sent 100 requests and messages today. You can send more tomorrow.": "Vous avez envoyé 100 demandes et messages aujourd’hui. Vous pourrez en envoyer d’autres demain.",
  "text: Your account has been created. Please sign in.": "Votre compte a été créé. Veuillez vous connecter.",
  "text: Your farm hasn't been sent back.": "Votre fiche ne vous a pas été renvoyée.",
  "text: Your own herd is dry for some of your vacation.": "Votre propre troupeau est tari pendant une partie de vos vacances.",
  "text: Your partner can't run your kind of parlor.": "Votre partenaire ne maîtrise pas votre installation.",
  "text: Your partner isn't free on all of those days.": "Votre partenaire n’est pas libre sur tous ces jours.",
  "text: Your partner's herd is dry for some of your visit.": "Le troupeau de votre partenaire est tari pendant une partie de votre remplacement.",
  "text: Your partner's parlor isn't one that you can run.": "Vous ne maîtrisez pas l’installation de votre partenaire.",
  "text: Your vacation has to fall within your partner's dry period.": "Vos vacances doivent tomber pendant le tarissement de votre partenaire.",
  "text: Your herd, your parlor, and the other kinds that you can run.": "Votre troupeau, votre installation, et les autres que vous maîtrisez.",
  "text: Those are the days on which you could milk for someone else.": "Ce sont les jours où vous pourriez traire chez quelqu’un d’autre.",
  "text: You'll get an email when they've looked at your farm.": "Vous recevrez un e-mail dès que votre conseiller l’aura examinée.",
  "text: Choose your vacation, and the return visit is sized to match.": "Choisissez vos vacances, et la durée du remplacement en retour est calculée.",
  "text: This farm isn't approved at the moment. Agreed dates stand, but ask your adviser if you're in doubt.": "Cette ferme n’est pas validée en ce moment. Les dates convenues restent valables, mais consultez votre conseiller en cas de doute.",
  "text: A farm can't change department while it has an open proposal. Settle that one first.": "Une ferme ne peut pas changer de département tant qu’elle a une proposition en cours. Réglez-la d’abord.",
  "text: You have an agreed exchange with this farmer, so another adviser or admin has to disable them.": "Vous avez un échange convenu avec cet éleveur. C’est donc à un autre conseiller ou administrateur de désactiver son compte.",
  "text: Milkings owed": "Traites dues",
  "text: A payback has one visit, and any other exchange has two.": "Un rattrapage compte un seul remplacement, et tout autre échange en compte deux.",
  "text: A payback that's moved has to keep its length.": "Un rattrapage décalé doit garder sa durée.",
  "text: Neither of you owes the other any milkings.": "Aucun de vous deux ne doit de traites à l’autre.",
  "text: Only the farmer who owes milkings can pay them back.": "Seul l’éleveur qui doit des traites peut les rendre.",
  "text: The debt is too small for a whole day of payback.": "La dette est trop faible pour une journée entière de rattrapage.",
  "text: That payback is longer than the debt now allows.": "Ce rattrapage est plus long que ce que permet la dette actuelle.",
  "text: After this, neither of you would owe anything.": "Ensuite, vous seriez quittes.",
  "text: A payback, with no return visit.": "Un rattrapage, sans remplacement en retour.",
  "text: Payback": "Rattrapage",
  "text: You've proposed this payback": "Vous avez proposé ce rattrapage",
  "text: This visit won't take place": "Ce remplacement n’aura pas lieu",
  "text: Propose a payback": "Proposer un rattrapage",
  "text: Pick a first and a last day.": "Choisissez un premier et un dernier jour.",
  "text: Fill in both dates, with the first day before the last.": "Renseignez les deux dates, le premier jour précédant le dernier.",
  "text: There's no day to come on which their herd is dry, yours is in milk, and you're both free.": "Il n’y a aucun jour à venir où son troupeau est tari, le vôtre en lactation, et où vous êtes libres tous les deux.",
  "text: There's no day to come on which your herd is dry, theirs is in milk, and you're both free.": "Il n’y a aucun jour à venir où votre troupeau est tari, le sien en lactation, et où vous êtes libres tous les deux.",
  "text: That visit isn't agreed.": "Ce remplacement n’est pas convenu.",
  "text: Missed milkings can only be recorded once the visit has ended.": "Les traites manquées ne peuvent être notées qu’une fois le remplacement terminé.",
  "text: That's more milkings than the visit had.": "Ce remplacement ne comptait pas autant de traites.",
  "text: That's the number that's already recorded.": "C’est déjà le nombre qui est noté.",
  "text: You've asked to record missed milkings": "Vous avez demandé à noter des traites manquées",
  "text: Milkings missed": "Traites manquées",
  "text: This counts only if you both accept it, and changes no dates.": "Cela ne compte qu’avec votre accord à tous les deux, et ne change aucune date.",
  "text: When do you want to be away?": "Quand voulez-vous partir ?",
  "text: Clear the dates": "Effacer les dates",
  "text: The first day has to be after today.": "Le premier jour doit être demain au plus tôt.",
  "text: No match can come on those days.": "Aucune ferme compatible ne peut vous remplacer à ces dates."
}
