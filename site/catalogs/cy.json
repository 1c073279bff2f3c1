{
  "deps/extra/data_table/data_table.Say.table_ascending: {column}, ascending": "{column}, esgynnol",
  "deps/extra/data_table/data_table.Say.table_blank: (blank)": "(gwag)",
  "deps/extra/data_table/data_table.Say.table_clear_filters: Clear filters": "Clirio’r hidlyddion",
  "deps/extra/data_table/data_table.Say.table_clear_selection: Clear selection": "Clirio’r dewis",
  "deps/extra/data_table/data_table.Say.table_columns: Columns": "Colofnau",
  "deps/extra/data_table/data_table.Say.table_descending: {column}, descending": "{column}, disgynnol",
  "deps/extra/data_table/data_table.Say.table_filter: Filter by {column}": "Hidlo yn ôl {column}",
  "deps/extra/data_table/data_table.Say.table_filter_in_use: Filter by {column} ({count, number})": "Hidlo yn ôl {column} ({count, number})",
  "deps/extra/data_table/data_table.Say.table_loading: Loading…": "Wrthi’n llwytho…",
  "deps/extra/data_table/data_table.Say.table_no: No": "Na",
  "deps/extra/data_table/data_table.Say.table_no_matches: No results": "Dim canlyniadau",
  "deps/extra/data_table/data_table.Say.table_no_matches_hint: Try other words, or fewer filters.": "Rhowch gynnig ar eiriau eraill, neu lai o hidlyddion.",
  "deps/extra/data_table/data_table.Say.table_no_rows: Nothing here yet": "Dim byd yma eto",
  "deps/extra/data_table/data_table.Say.table_number: {n, number}": "{n, number}",
  "deps/extra/data_table/data_table.Say.table_page_size: Rows per page": "Rhesi ar bob tudalen",
  "deps/extra/data_table/data_table.Say.table_reset: Reset": "Ailosod",
  "deps/extra/data_table/data_table.Say.table_resize: Resize {column}": "Newid lled {column}",
  "deps/extra/data_table/data_table.Say.table_search: Search": "Chwilio",
  "deps/extra/data_table/data_table.Say.table_select_all: Select all {total, number}": "Dewis y cyfan ({total, number})",
  "deps/extra/data_table/data_table.Say.table_select_page: Select all rows shown": "Dewis pob rhes a ddangosir",
  "deps/extra/data_table/data_table.Say.table_select_row: Select {row}": "Dewis {row}",
  "deps/extra/data_table/data_table.Say.table_selected: {count, number} of {total, number} selected": "{count, number} o {total, number} wedi’u dewis",
  "deps/extra/data_table/data_table.Say.table_showing: {first, number}–{last, number} of {total, number}": "{first, number}–{last, number} o {total, number}",
  "deps/extra/data_table/data_table.Say.table_sort: Sort by": "Trefnu yn ôl",
  "deps/extra/data_table/data_table.Say.table_sort_rank: {column}, sort {rank, number}": "{column}, trefn {rank, number}",
  "deps/extra/data_table/data_table.Say.table_unsorted: Default order": "Y drefn arferol",
  "deps/extra/data_table/data_table.Say.table_yes: Yes": "Ie",
  "deps/extra/data_table/pagination.Say.pagination_next: Next page": "Y dudalen nesaf",
  "deps/extra/data_table/pagination.Say.pagination_number: {page, number}": "{page, number}",
  "deps/extra/data_table/pagination.Say.pagination_page: Page {page, number}": "Tudalen {page, number}",
  "deps/extra/data_table/pagination.Say.pagination_pages: Pages": "Tudalennau",
  "deps/extra/data_table/pagination.Say.pagination_previous: Previous page": "Y dudalen flaenorol",
  "deps/extra/sortable/sortable.Say.sortable_canceled: Canceled. {row} is back at {at} of {count} in {list}.": "Wedi canslo. Mae {row} yn ôl yn safle {at} o {count} yn y rhestr {list}.",
  "deps/extra/sortable/sortable.Say.sortable_dropped: Dropped {row}, {at} of {count} in {list}.": "Wedi gollwng {row}, {at} o {count} yn y rhestr {list}.",
  "deps/extra/sortable/sortable.Say.sortable_gone: {row} is no longer in {list}.": "Nid yw {row} yn y rhestr {list} mwyach.",
  "deps/extra/sortable/sortable.Say.sortable_handle: Move {row}": "Symud {row}",
  "deps/extra/sortable/sortable.Say.sortable_lifted: Picked up {row}, {at} of {count} in {list}. The arrow keys move it, Space drops it, and Escape cancels.": "Wedi codi {row}, {at} o {count} yn y rhestr {list}. Defnyddiwch y saethau i symud, y bylchwr i ollwng, ac Escape i ganslo.",
  "deps/extra/sortable/sortable.Say.sortable_moved: {row} is {at} of {count} in {list}.": "Mae {row} yn safle {at} o {count} yn y rhestr {list}.",
  "document: Where the Word Changes": "Lle Mae’r Gair yn Newid",
  "site/src/account_screen.Say.change: Change password": "Newid y cyfrinair",
  "site/src/account_screen.Say.changed: Your password has been changed.": "Mae eich cyfrinair wedi’i newid.",
  "site/src/account_screen.Say.code: Code from the editor": "Cod gan y golygydd",
  "site/src/account_screen.Say.code_introduction: Ask the editor for a code, and the slips with your answers become your own. Where you’ve also answered here, that answer stays and the slip is dropped.": "Gofynnwch i’r golygydd am god, a daw’r slipiau â’ch atebion yn eiddo i chi. Lle rydych wedi ateb yma hefyd, mae’r ateb hwnnw’n aros a chaiff y slip ei hepgor.",
  "site/src/account_screen.Say.code_title: Have you answered by post or phone?": "Ydych chi wedi ateb drwy’r post neu dros y ffôn?",
  "site/src/account_screen.Say.dropped: {count, plural, =0 {None was dropped} one {# was dropped} other {# were dropped}}.": "{count, plural, =0 {Ni hepgorwyd yr un} other {Hepgorwyd #}}.",
  "site/src/account_screen.Say.moved: {count, plural, =0 {No slips moved} one {# slip moved} other {# slips moved}} to your account.": "{count, plural, =0 {Ni symudwyd unrhyw slip} other {Symudwyd # slip}} i’ch cyfrif.",
  "site/src/account_screen.Say.new_password: New password": "Cyfrinair newydd",
  "site/src/account_screen.Say.old_password: Current password": "Cyfrinair presennol",
  "site/src/account_screen.Say.title: Your account": "Eich cyfrif",
  "site/src/account_screen.Say.use_code: Use the code": "Defnyddio’r cod",
  "site/src/answer_card.Say.ask_to_withdraw: Withdraw your answer?": "Tynnu eich ateb yn ôl?",
  "site/src/answer_card.Say.cancel: Cancel": "Canslo",
  "site/src/answer_card.Say.change: Change": "Newid",
  "site/src/answer_card.Say.closed: The editor has closed this meaning to answers.": "Mae’r golygydd wedi cau’r ystyr hwn i atebion.",
  "site/src/answer_card.Say.confirm_withdrawal: Withdraw it": "Ei dynnu’n ôl",
  "site/src/answer_card.Say.invitation: Did you grow up in the valley? Every answer helps to draw the line.": "Gawsoch chi eich magu yn y dyffryn? Mae pob ateb yn helpu i dynnu’r llinell.",
  "site/src/answer_card.Say.no_villages: You can answer once the editor has listed the villages.": "Cewch ateb pan fydd y golygydd wedi rhestru’r pentrefi.",
  "site/src/answer_card.Say.no_way_back: This meaning is closed, so you won’t be able to answer it again.": "Mae’r ystyr hwn ar gau, felly ni fyddwch yn gallu ei ateb eto.",
  "site/src/answer_card.Say.save: Save": "Cadw",
  "site/src/answer_card.Say.send: Send my word": "Anfon fy ngair",
  "site/src/answer_card.Say.sign_in: Sign in to add yours": "Mewngofnodi i roi eich gair",
  "site/src/answer_card.Say.small_print: Please answer only if you grew up in one of these villages. Your name is never shown, though in a small village a neighbour might guess.": "Atebwch dim ond os cawsoch eich magu yn un o’r pentrefi hyn. Ni ddangosir eich enw byth, ond mewn pentref bach gallai cymydog ddyfalu.",
  "site/src/answer_card.Say.spelling: The word you grew up with": "Y gair y cawsoch eich magu gydag ef",
  "site/src/answer_card.Say.spelling_hint: Spell it your own way. We keep it just as you type it.": "Sillafwch ef yn eich ffordd eich hun. Byddwn yn ei gadw’n union felly.",
  "site/src/answer_card.Say.title: Your word": "Eich gair chi",
  "site/src/answer_card.Say.withdraw: Withdraw": "Tynnu’n ôl",
  "site/src/answer_fields.Say.age_group: Age group": "Grŵp oedran",
  "site/src/answer_fields.Say.choose: Choose…": "Dewiswch…",
  "site/src/answer_fields.Say.from_30: 30 to 49": "30 i 49",
  "site/src/answer_fields.Say.from_50: 50 to 69": "50 i 69",
  "site/src/answer_fields.Say.from_70: 70 and over": "70 a throsodd",
  "site/src/answer_fields.Say.under_30: Under 30": "Dan 30",
  "site/src/answer_fields.Say.village: Childhood village": "Pentref eich magu",
  "site/src/app.Say.editors_only: That page is for the paper’s editors.": "Ar gyfer golygyddion y papur y mae’r dudalen honno.",
  "site/src/app.Say.go_home: Go to this month’s word": "Mynd at air y mis",
  "site/src/archive_screen.Say.answered: You’ve answered": "Rydych wedi ateb",
  "site/src/archive_screen.Say.answers: {count, plural, one {# answer} other {# answers}}": "{count, plural, other {# ateb}}",
  "site/src/archive_screen.Say.empty: No meanings have been posed yet.": "Does dim ystyron wedi’u gosod eto.",
  "site/src/archive_screen.Say.introduction: Missed a month? You can still answer any meaning that’s open.": "Wedi colli mis? Gallwch ddal i ateb unrhyw ystyr sydd ar agor.",
  "site/src/archive_screen.Say.tied: (tied)": "(cyfartal)",
  "site/src/archive_screen.Say.title: The words so far": "Y geiriau hyd yma",
  "site/src/archive_screen.Say.valley: Where the lines fall": "Ble mae’r ffiniau",
  "site/src/archive_screen.Say.valley_key: A dashed label is one of several equally good positions.": "Mae label ag ymyl doredig yn un o sawl safle sydd cystal â’i gilydd.",
  "site/src/findings.Say.counts: Answers": "Atebion",
  "site/src/findings.Say.empty: No words yet. The first answer will start the chart.": "Dim geiriau eto. Bydd yr ateb cyntaf yn dechrau’r siart.",
  "site/src/findings.Say.every_word: Every word": "Pob gair",
  "site/src/findings.Say.everyone: Along the valley": "Ar hyd y dyffryn",
  "site/src/findings.Say.fit: On the wrong side: {wrong} of {total} who gave one of these two words.": "Ar yr ochr anghywir: {wrong} o’r {total} a roddodd un o’r ddau air hyn.",
  "site/src/findings.Say.generations: Has the line moved?": "Ydy’r ffin wedi symud?",
  "site/src/findings.Say.older: Older readers, {age} and over": "Darllenwyr hŷn, {age} a throsodd",
  "site/src/findings.Say.scale: What the bars show": "Beth mae’r bariau’n ei ddangos",
  "site/src/findings.Say.set_aside: Answers that the editor has set aside: {count}": "Atebion y mae’r golygydd wedi’u rhoi o’r neilltu: {count}",
  "site/src/findings.Say.share: Share": "Cyfran",
  "site/src/findings.Say.shares: Shares": "Cyfrannau",
  "site/src/findings.Say.spellings: As readers spelled it": "Sillafiadau’r darllenwyr",
  "site/src/findings.Say.tied_words: {words} have as many answers as each other, so the two words to compare were taken from A to Z.": "Mae’r geiriau {words} yn gyfartal, felly dewiswyd y ddau i’w cymharu o A i Z.",
  "site/src/findings.Say.word: Word": "Gair",
  "site/src/findings.Say.younger: Younger readers, under {age}": "Darllenwyr iau, dan {age}",
  "site/src/layout.Say.account: Your account": "Eich cyfrif",
  "site/src/layout.Say.app_name: Where the Word Changes": "Lle Mae’r Gair yn Newid",
  "site/src/layout.Say.archive: All words": "Yr holl eiriau",
  "site/src/layout.Say.change_password: Change your password": "Newid eich cyfrinair",
  "site/src/layout.Say.desk: Editor’s desk": "Desg y golygydd",
  "site/src/layout.Say.enter_code: Enter a code from the editor": "Rhoi cod gan y golygydd",
  "site/src/layout.Say.meanings: Meanings": "Ystyron",
  "site/src/layout.Say.paper_readers: Paper readers": "Darllenwyr papur",
  "site/src/layout.Say.people: People": "Pobl",
  "site/src/layout.Say.sign_in: Sign in": "Mewngofnodi",
  "site/src/layout.Say.sign_in_again: Sign in again": "Mewngofnodi eto",
  "site/src/layout.Say.sign_out: Sign out": "Allgofnodi",
  "site/src/layout.Say.this_month: This month": "Y mis hwn",
  "site/src/layout.Say.villages: Villages": "Pentrefi",
  "site/src/meaning_forms.Say.aged: {age} and over": "{age} a throsodd",
  "site/src/meaning_forms.Say.answered: Readers have answered this, so correct a mistake but keep the sense.": "Mae darllenwyr wedi ateb hwn, felly cywirwch wall ond cadwch y synnwyr.",
  "site/src/meaning_forms.Say.divide: Older readers are": "Oedran y darllenwyr hŷn",
  "site/src/meaning_forms.Say.hint: Hint for readers (optional)": "Awgrym i’r darllenwyr (dewisol)",
  "site/src/meaning_forms.Say.month: Month": "Mis",
  "site/src/meaning_forms.Say.month_hint: Readers see it from the first of the month.": "Bydd darllenwyr yn ei weld o’r cyntaf o’r mis.",
  "site/src/meaning_forms.Say.pose: Pose it": "Ei osod",
  "site/src/meaning_forms.Say.pose_title: Pose a meaning": "Gosod ystyr",
  "site/src/meaning_forms.Say.prompt: Meaning": "Ystyr",
  "site/src/meaning_forms.Say.prompt_hint: Such as “a gate”. Avoid the words that you expect to hear.": "Er enghraifft, “a gate”. Osgowch y geiriau rydych yn disgwyl eu clywed.",
  "site/src/meaning_forms.Say.revise_title: Edit this meaning": "Golygu’r ystyr hwn",
  "site/src/meaning_screen.Say.nothing_yet: Each month we ask for the word you grew up with, and find where along the valley it gives way to another. The first meaning is on its way.": "Bob mis rydym yn holi am y gair y cawsoch eich magu gydag ef, ac yn canfod ble ar hyd y dyffryn mae’n ildio i air arall. Mae’r ystyr cyntaf ar ei ffordd.",
  "site/src/meaning_screen.Say.question: What’s your word for <b>{prompt}</b>?": "Beth yw eich gair chi am <b>{prompt}</b>?",
  "site/src/meaning_screen.Say.welcome: Where does your word stop, and your neighbour’s begin?": "Ble mae eich gair chi’n gorffen, a gair eich cymydog yn dechrau?",
  "site/src/paper_readers_screen.Say.actions: Actions": "Camau",
  "site/src/paper_readers_screen.Say.actions_for: Actions for {name}": "Camau ar gyfer {name}",
  "site/src/paper_readers_screen.Say.add: Add": "Ychwanegu",
  "site/src/paper_readers_screen.Say.ask_for_new_code: Get a new code for {name}?": "Cael cod newydd ar gyfer {name}?",
  "site/src/paper_readers_screen.Say.ask_to_remove: Take {name} off the list?": "Tynnu {name} oddi ar y rhestr?",
  "site/src/paper_readers_screen.Say.cancel: Cancel": "Canslo",
  "site/src/paper_readers_screen.Say.code_title: Code for {name}": "Cod ar gyfer {name}",
  "site/src/paper_readers_screen.Say.done: Done": "Wedi gorffen",
  "site/src/paper_readers_screen.Say.empty: There are no paper readers yet.": "Does dim darllenwyr papur eto.",
  "site/src/paper_readers_screen.Say.ends_earlier_code: Their earlier code will stop working.": "Bydd eu cod blaenorol yn peidio â gweithio.",
  "site/src/paper_readers_screen.Say.get_code: Get a code": "Cael cod",
  "site/src/paper_readers_screen.Say.how_to_use_code: Post it to them or read it out. They sign in, and enter it on their account page. It works once, for whoever has it, and won’t be shown again.": "Postiwch ef atynt neu ei ddarllen yn uchel. Byddant yn mewngofnodi, ac yn ei roi ar dudalen eu cyfrif. Mae’n gweithio unwaith, i bwy bynnag sydd ag ef, ac ni chaiff ei ddangos eto.",
  "site/src/paper_readers_screen.Say.introduction: Readers who answer by post or phone. Only editors see their names.": "Darllenwyr sy’n ateb drwy’r post neu dros y ffôn. Dim ond golygyddion sy’n gweld eu henwau.",
  "site/src/paper_readers_screen.Say.name: Name": "Enw",
  "site/src/paper_readers_screen.Say.new_reader: New paper reader": "Darllenydd papur newydd",
  "site/src/paper_readers_screen.Say.remove: Remove": "Dileu",
  "site/src/paper_readers_screen.Say.rename: Rename": "Ailenwi",
  "site/src/paper_readers_screen.Say.rename_title: Rename {name}": "Ailenwi {name}",
  "site/src/paper_readers_screen.Say.save: Save": "Cadw",
  "site/src/paper_readers_screen.Say.standing: Status": "Statws",
  "site/src/paper_readers_screen.Say.title: Paper readers": "Darllenwyr papur",
  "site/src/people_screen.Say.actions: Actions": "Camau",
  "site/src/people_screen.Say.actions_for: Actions for {email}": "Camau ar gyfer {email}",
  "site/src/people_screen.Say.admin_warning: An admin can demote or disable any other admin, including you.": "Gall gweinyddwr ddiraddio neu analluogi unrhyw weinyddwr arall, gan eich cynnwys chi.",
  "site/src/people_screen.Say.disable: Disable": "Analluogi",
  "site/src/people_screen.Say.disabled: Disabled": "Wedi’i analluogi",
  "site/src/people_screen.Say.email: Email": "E-bost",
  "site/src/people_screen.Say.enable: Enable": "Galluogi",
  "site/src/people_screen.Say.invite: Invite": "Gwahodd",
  "site/src/people_screen.Say.invite_title: Invite someone": "Gwahodd rhywun",
  "site/src/people_screen.Say.invited: Invited": "Wedi cael gwahoddiad",
  "site/src/people_screen.Say.make: Make {role, select, reader {reader} editor {editor} other {admin}}": "Gwneud yn {role, select, reader {ddarllenydd} editor {olygydd} other {weinyddwr}}",
  "site/src/people_screen.Say.name: Name": "Enw",
  "site/src/people_screen.Say.role: Role": "Rôl",
  "site/src/people_screen.Say.role_name: {role, select, reader {reader} editor {editor} other {admin}}": "{role, select, reader {darllenydd} editor {golygydd} other {gweinyddwr}}",
  "site/src/people_screen.Say.their_email: Their email": "Eu he-bost",
  "site/src/people_screen.Say.their_name: Their name": "Eu henw",
  "site/src/people_screen.Say.their_role: Their role": "Eu rôl",
  "site/src/people_screen.Say.title: People": "Pobl",
  "site/src/people_screen.Say.withdraw: Withdraw the invitation": "Tynnu’r gwahoddiad yn ôl",
  "site/src/reader_picker.Say.add: Add “{name}” as a new paper reader": "Ychwanegu “{name}” yn ddarllenydd papur newydd",
  "site/src/reader_picker.Say.not_picked: Pick a paper reader, or add a new one.": "Dewiswch ddarllenydd papur, neu ychwanegwch un newydd.",
  "site/src/reader_picker.Say.reader: Paper reader": "Darllenydd papur",
  "site/src/reader_picker.Say.reader_hint: Type part of a name and pick it, or type a new one in full.": "Teipiwch ran o enw a’i ddewis, neu teipiwch enw newydd yn llawn.",
  "site/src/reset_screens.Say.back: Back": "Yn ôl",
  "site/src/reset_screens.Say.choose: Choose a password": "Dewiswch gyfrinair",
  "site/src/reset_screens.Say.forgot: Forgot your password?": "Wedi anghofio’ch cyfrinair?",
  "site/src/reset_screens.Say.is_set: Your password has been set.": "Mae eich cyfrinair wedi’i osod.",
  "site/src/reset_screens.Say.new_link: Get a new link": "Cael dolen newydd",
  "site/src/reset_screens.Say.password: Password": "Cyfrinair",
  "site/src/reset_screens.Say.send: Send a link": "Anfon dolen",
  "site/src/reset_screens.Say.sent: If that address has an account, a link is on its way. We send at most one every ten minutes. If your invitation has expired, ask to be invited again.": "Os oes cyfrif gan y cyfeiriad hwnnw, mae dolen ar ei ffordd. Rydym yn anfon un bob deng munud ar y mwyaf. Os yw eich gwahoddiad wedi dod i ben, gofynnwch am un arall.",
  "site/src/reset_screens.Say.set: Set password": "Gosod y cyfrinair",
  "site/src/reset_screens.Say.sign_in: Sign in with it": "Mewngofnodi ag ef",
  "site/src/schedule_screen.Say.actions_for: Actions for {prompt}": "Camau ar gyfer {prompt}",
  "site/src/schedule_screen.Say.answers: Answers": "Atebion",
  "site/src/schedule_screen.Say.ask_to_remove: Remove “{prompt}”?": "Dileu “{prompt}”?",
  "site/src/schedule_screen.Say.close: Close to answers": "Cau i atebion",
  "site/src/schedule_screen.Say.empty: Nothing has been posed yet. List the villages, and then pose your first meaning.": "Does dim wedi’i osod eto. Rhestrwch y pentrefi, ac yna gosodwch eich ystyr cyntaf.",
  "site/src/schedule_screen.Say.group: Group spellings": "Grwpio sillafiadau",
  "site/src/schedule_screen.Say.introduction: One for each month. Plan as far ahead as you like: only editors see what’s coming.": "Un i bob mis. Cynlluniwch ymlaen llaw: dim ond golygyddion sy’n gweld beth sydd i ddod.",
  "site/src/schedule_screen.Say.meaning: Meaning": "Ystyr",
  "site/src/schedule_screen.Say.paper_slips: Paper slips": "Slipiau papur",
  "site/src/schedule_screen.Say.pose: Pose a meaning": "Gosod ystyr",
  "site/src/schedule_screen.Say.remove: Remove": "Dileu",
  "site/src/schedule_screen.Say.reopen: Reopen": "Ailagor",
  "site/src/schedule_screen.Say.revise: Edit": "Golygu",
  "site/src/schedule_screen.Say.slips: Slips": "Slipiau",
  "site/src/schedule_screen.Say.spellings: Spellings": "Sillafiadau",
  "site/src/schedule_screen.Say.status: Status": "Statws",
  "site/src/schedule_screen.Say.title: Meanings": "Ystyron",
  "site/src/shift_verdict.Say.either_place: {others} or {last}": "{others} neu islaw {last}",
  "site/src/shift_verdict.Say.for_older: For older readers,": "I ddarllenwyr hŷn,",
  "site/src/shift_verdict.Say.for_younger: For younger readers,": "I ddarllenwyr iau,",
  "site/src/shift_verdict.Say.gives_way: <b>{upper}</b> gives way to <b>{lower}</b> just below {place}": "mae <b>{upper}</b> yn ildio i’r gair <b>{lower}</b> ychydig islaw {place}",
  "site/src/shift_verdict.Say.moved: The line has moved {count, plural, one {# village} other {# villages}} {way, select, down {down} other {up}} the valley.": "Mae’r ffin wedi symud {count, plural, =2 {# bentref} =3 {# phentref} =6 {# phentref} other {# pentref}} {way, select, down {i lawr y} other {i fyny’r}} dyffryn.",
  "site/src/shift_verdict.Say.moved_range: The line has moved {least} to {most} villages {way, select, down {down} other {up}} the valley.": "Mae’r ffin wedi symud {least} i {most, plural, =2 {# bentref} =3 {# phentref} =6 {# phentref} other {# pentref}} {way, select, down {i lawr y} other {i fyny’r}} dyffryn.",
  "site/src/shift_verdict.Say.or_else: or": "neu",
  "site/src/shift_verdict.Say.places: It’s just below {older} for older readers, and just below {younger} for younger ones.": "Mae hi ychydig islaw {older} i ddarllenwyr hŷn, ac ychydig islaw {younger} i rai iau.",
  "site/src/shift_verdict.Say.throughout: <b>{word}</b> holds throughout": "mae <b>{word}</b> yn dal ei dir drwy’r dyffryn",
  "site/src/shift_verdict.Say.too_early: It’s too early to say whether the line has moved.": "Mae’n rhy gynnar i ddweud a yw’r ffin wedi symud.",
  "site/src/shift_verdict.Say.unclear: It isn’t clear whether the line has moved.": "Dydy hi ddim yn glir a yw’r ffin wedi symud.",
  "site/src/shift_verdict.Say.unmoved: The line hasn’t moved. It’s just below {place} for older and younger readers.": "Dydy’r ffin ddim wedi symud. Mae hi ychydig islaw {place} i ddarllenwyr hŷn ac iau.",
  "site/src/sign_in.Say.again: Sign in again": "Mewngofnodi eto",
  "site/src/sign_in.Say.as_visitor: Continue as a visitor": "Parhau fel ymwelydd",
  "site/src/sign_in.Say.code: Code": "Cod",
  "site/src/sign_in.Say.code_sent: We’ve emailed you a code.": "Rydym wedi e-bostio cod atoch.",
  "site/src/sign_in.Say.create: Create an account": "Creu cyfrif",
  "site/src/sign_in.Say.ended: Your session has ended.": "Mae eich sesiwn wedi dod i ben.",
  "site/src/sign_in.Say.join: Join": "Ymuno",
  "site/src/sign_in.Say.sign_in: Sign in": "Mewngofnodi",
  "site/src/sign_in.Say.welcome: Welcome": "Croeso",
  "site/src/slip_forms.Say.correct_title: Correct the slip from {name}": "Cywiro slip {name}",
  "site/src/slip_forms.Say.enter: Save the slip": "Cadw’r slip",
  "site/src/slip_forms.Say.enter_title: Enter a slip": "Cofnodi slip",
  "site/src/slip_forms.Say.entered: Saved the slip from {name}.": "Cadwyd slip {name}.",
  "site/src/slip_forms.Say.word: The word, just as it was written": "Y gair, yn union fel y’i hysgrifennwyd",
  "site/src/slips_screen.Say.actions_for: Actions for {name}": "Camau ar gyfer {name}",
  "site/src/slips_screen.Say.ask_to_withdraw: Withdraw the slip from {name}?": "Tynnu slip {name} yn ôl?",
  "site/src/slips_screen.Say.closed: This meaning is closed. A slip can be withdrawn, but not entered or corrected.": "Mae’r ystyr hwn ar gau. Gellir tynnu slip yn ôl, ond nid ei gofnodi na’i gywiro.",
  "site/src/slips_screen.Say.correct: Correct": "Cywiro",
  "site/src/slips_screen.Say.empty: There are no slips for this meaning.": "Does dim slipiau ar gyfer yr ystyr hwn.",
  "site/src/slips_screen.Say.no_villages: List the villages before you enter a slip.": "Rhestrwch y pentrefi cyn cofnodi slip.",
  "site/src/slips_screen.Say.reader: Paper reader": "Darllenydd papur",
  "site/src/slips_screen.Say.title: Slips for “{prompt}”": "Slipiau ar gyfer “{prompt}”",
  "site/src/slips_screen.Say.upcoming: This meaning takes no slips until its month begins.": "Nid yw’r ystyr hwn yn derbyn slipiau nes bydd ei fis yn dechrau.",
  "site/src/slips_screen.Say.village: Village": "Pentref",
  "site/src/slips_screen.Say.withdraw: Withdraw": "Tynnu’n ôl",
  "site/src/slips_screen.Say.word: Word": "Gair",
  "site/src/spellings_screen.Say.answers: Answers": "Atebion",
  "site/src/spellings_screen.Say.confirm: Group them": "Eu grwpio",
  "site/src/spellings_screen.Say.counts_as: Counts as": "Yn cyfrif fel",
  "site/src/spellings_screen.Say.empty: Nobody has answered yet.": "Does neb wedi ateb eto.",
  "site/src/spellings_screen.Say.group: Group as one word": "Grwpio’n un gair",
  "site/src/spellings_screen.Say.group_with: Count {form} as {word}": "Cyfrif {form} fel {word}",
  "site/src/spellings_screen.Say.introduction: Tick the spellings of one word, and group them. That changes how they’re counted, and never what a reader typed.": "Ticiwch sillafiadau un gair, a’u grwpio. Mae hynny’n newid sut y cânt eu cyfrif, ond byth yr hyn a deipiodd darllenydd.",
  "site/src/spellings_screen.Say.is_set_aside: Not counted": "Heb ei gyfrif",
  "site/src/spellings_screen.Say.results: See the results": "Gweld y canlyniadau",
  "site/src/spellings_screen.Say.separate: Count separately": "Cyfrif ar wahân",
  "site/src/spellings_screen.Say.set_aside: Set aside": "Rhoi o’r neilltu",
  "site/src/spellings_screen.Say.spelling: Spelling": "Sillafiad",
  "site/src/spellings_screen.Say.suggestion: Suggestion": "Awgrym",
  "site/src/spellings_screen.Say.title: Spellings for “{prompt}”": "Sillafiadau ar gyfer “{prompt}”",
  "site/src/valley_chart.Say.line: Boundary, with {upper} above and {lower} below": "Ffin: {upper} uwchben, {lower} islaw",
  "site/src/valley_chart.Say.no_answers: no answers": "dim atebion",
  "site/src/valley_chart.Say.other_words: other words": "geiriau eraill",
  "site/src/verdict.Say.gives_way: <b>{upper}</b> gives way to <b>{lower}</b> between {above} and {below}.": "Mae <b>{upper}</b> yn ildio i’r gair <b>{lower}</b> ar ôl {above}, cyn cyrraedd {below}.",
  "site/src/verdict.Say.neither_word: Nobody in this group has given either word yet.": "Does neb yn y grŵp hwn wedi rhoi’r naill air na’r llall eto.",
  "site/src/verdict.Say.no_answers: No answers have been counted yet.": "Does dim atebion wedi’u cyfrif eto.",
  "site/src/verdict.Say.one_word: Everyone so far says <b>{word}</b>, so there’s no boundary to draw.": "Mae pawb hyd yma’n dweud <b>{word}</b>, felly does dim ffin i’w thynnu.",
  "site/src/verdict.Say.throughout: <b>{word}</b> holds throughout the valley, with no boundary.": "Mae <b>{word}</b> yn dal ei dir drwy’r dyffryn, heb ffin.",
  "site/src/verdict.Say.tie: {count} positions fit equally well:": "Mae {count} safle cystal â’i gilydd:",
  "site/src/villages_screen.Say.add: Add village": "Ychwanegu pentref",
  "site/src/villages_screen.Say.ask_to_remove: Take {name} off the list?": "Tynnu {name} oddi ar y rhestr?",
  "site/src/villages_screen.Say.confirm_removal: Remove": "Dileu",
  "site/src/villages_screen.Say.empty: There are no villages yet. Start with the one highest up the valley.": "Does dim pentrefi eto. Dechreuwch gyda’r un uchaf yn y dyffryn.",
  "site/src/villages_screen.Say.introduction: From the head of the valley to its foot. Boundaries fall between neighbours on this list.": "O flaen y dyffryn i’w waelod. Mae’r ffiniau’n disgyn rhwng cymdogion ar y rhestr hon.",
  "site/src/villages_screen.Say.next_village: Next village down": "Y pentref nesaf i lawr",
  "site/src/villages_screen.Say.remove: Remove {name}": "Dileu {name}",
  "site/src/villages_screen.Say.rename: Rename {name}": "Ailenwi {name}",
  "site/src/villages_screen.Say.title: Villages": "Pentrefi",
  "site/src/wording.Say.closed: Closed": "Ar gau",
  "site/src/wording.Say.has_code: Has a code": "Wedi cael cod",
  "site/src/wording.Say.months: January February March April May June July August September October November December": "Ionawr Chwefror Mawrth Ebrill Mai Mehefin Gorffennaf Awst Medi Hydref Tachwedd Rhagfyr",
  "site/src/wording.Say.online: Online": "Ar-lein",
  "site/src/wording.Say.open: Open": "Ar agor",
  "site/src/wording.Say.upcoming: Not yet open": "Heb agor eto",
  "text: (what you haven't saved will be lost)": "(byddwch yn colli’r hyn sydd heb ei gadw)",
  "text: A change made by the previous account may or may not have been saved.": "Nid yw’n sicr a gadwyd newid a wnaed gan y cyfrif blaenorol.",
  "text: A change wasn't kept, because its item has been closed, replaced or removed.": "Ni chadwyd newid, am fod yr eitem wedi’i chau, ei disodli neu ei dileu.",
  "text: A password has to be 1 to 4,096 bytes.": "Rhaid i gyfrinair fod rhwng 1 a 4,096 beit.",
  "text: A service that this site needs isn't available. Please try again.": "Nid yw gwasanaeth sydd ei angen ar y wefan ar gael. Rhowch gynnig arall arni.",
  "text: Another editor has just regrouped some of those spellings. Choose them again.": "Mae golygydd arall newydd ailgrwpio rhai o’r sillafiadau hynny. Dewiswch nhw eto.",
  "text: Cancel": "Canslo",
  "text: Choose one of the options.": "Dewiswch un o’r opsiynau.",
  "text: Dismiss": "Cau",
  "text: Done": "Wedi gorffen",
  "text: Enter a name of up to 100 characters.": "Rhowch enw o hyd at 100 nod.",
  "text: Enter a name of up to 60 characters.": "Rhowch enw o hyd at 60 nod.",
  "text: Enter a word of up to 40 characters.": "Rhowch air o hyd at 40 nod.",
  "text: Enter the year in full.": "Rhowch y flwyddyn yn llawn.",
  "text: Enter your word on one line.": "Rhowch eich gair ar un llinell.",
  "text: Give the meaning in up to 80 characters.": "Rhowch yr ystyr mewn hyd at 80 nod.",
  "text: It will keep trying.": "Bydd yn dal i geisio.",
  "text: Keep mine": "Cadw fy un i",
  "text: Keep the hint to 300 characters.": "Cadwch yr awgrym i 300 nod.",
  "text: No matches": "Dim byd yn cyfateb",
  "text: OK": "Iawn",
  "text: Part of it may have been done, so please check.": "Efallai fod rhan ohono wedi’i gwneud, felly gwiriwch.",
  "text: Part of this form may not have loaded. Continue anyway?": "Efallai nad yw’r ffurflen wedi llwytho i gyd. Parhau beth bynnag?",
  "text: Please sign in.": "Mewngofnodwch, os gwelwch yn dda.",
  "text: Readers have answered from that village, so it has to stay on the list.": "Mae darllenwyr o’r pentref hwnnw wedi ateb, felly rhaid iddo aros ar y rhestr.",
  "text: Readers have answered this meaning, so its month is fixed.": "Mae darllenwyr wedi ateb yr ystyr hwn, felly does dim modd newid ei fis.",
  "text: Readers have answered this meaning. You can close it instead.": "Mae darllenwyr wedi ateb yr ystyr hwn. Gallwch ei gau yn lle hynny.",
  "text: Reload": "Ail-lwytho",
  "text: Sign in again first.": "Mewngofnodwch eto yn gyntaf.",
  "text: Signing out. Please keep this page open while your changes are sent.": "Wrthi’n allgofnodi. Cadwch y dudalen ar agor tra bydd eich newidiadau’n cael eu hanfon.",
  "text: Some changes haven't been saved. Sign out anyway?": "Mae rhai newidiadau heb eu cadw. Allgofnodi beth bynnag?",
  "text: Some of what you typed was missed while the form was busy. Please check the form before you send it.": "Collwyd peth o’ch teipio tra oedd y ffurflen yn brysur. Gwiriwch hi cyn ei hanfon.",
  "text: Something wasn't saved, because you were being signed in or out. Please try again.": "Methwyd â chadw rhywbeth, am eich bod wrthi’n mewngofnodi neu’n allgofnodi. Rhowch gynnig arall arni.",
  "text: Something went wrong.": "Aeth rhywbeth o’i le.",
  "text: Suggestions": "Awgrymiadau",
  "text: That account has been disabled.": "Mae’r cyfrif hwnnw wedi’i analluogi.",
  "text: That account needs a code to sign in, and this page can't take one.": "Mae angen cod ar y cyfrif hwnnw i fewngofnodi, ac ni all y dudalen hon dderbyn un.",
  "text: That changed just as you pressed it, so nothing was done. Please check it and press again.": "Newidiodd hynny wrth i chi ei bwyso, felly ni wnaed dim. Gwiriwch, a phwyswch eto.",
  "text: That code doesn’t work. Check it, or ask the editor for a new one.": "Nid yw’r cod hwnnw’n gweithio. Gwiriwch ef, neu gofynnwch i’r golygydd am un newydd.",
  "text: That code is wrong or has expired.": "Mae’r cod yn anghywir neu wedi dod i ben.",
  "text: That didn't get through, and wasn't saved. Please try again.": "Ni chyrhaeddodd hynny, ac ni chafodd ei gadw. Rhowch gynnig arall arni.",
  "text: That didn't go through, because this has changed since you saw it. Please check it and try again.": "Ni wnaed hynny, am fod hyn wedi newid ers i chi ei weld. Gwiriwch, a rhowch gynnig arall arni.",
  "text: That email address already has an account. If it's yours, sign in.": "Mae cyfrif gan y cyfeiriad e-bost hwnnw eisoes. Os chi biau ef, mewngofnodwch.",
  "text: That isn't a valid email address.": "Nid yw hwnnw’n gyfeiriad e-bost dilys.",
  "text: That isn't a valid name or email address.": "Nid yw hwnnw’n enw nac yn gyfeiriad e-bost dilys.",
  "text: That isn't your current password.": "Nid dyna eich cyfrinair presennol.",
  "text: That isn't your password.": "Nid dyna eich cyfrinair.",
  "text: That month already has a meaning. Choose another month.": "Mae ystyr gan y mis hwnnw eisoes. Dewiswch fis arall.",
  "text: That name or email address already has an account.": "Mae cyfrif gan yr enw neu’r cyfeiriad e-bost hwnnw eisoes.",
  "text: That name or email address already has an account. If it's yours, sign in.": "Mae cyfrif gan yr enw neu’r cyfeiriad e-bost hwnnw eisoes. Os chi biau ef, mewngofnodwch.",
  "text: That paper reader has been removed.": "Mae’r darllenydd papur hwnnw wedi’i ddileu.",
  "text: That password is too common.": "Mae’r cyfrinair hwnnw’n rhy gyffredin.",
  "text: That reader already has a slip for this meaning. You can correct it instead.": "Mae gan y darllenydd hwnnw slip ar gyfer yr ystyr hwn eisoes. Gallwch ei gywiro yn lle hynny.",
  "text: That reader has slips, so they have to stay on the list.": "Mae slipiau gan y darllenydd hwnnw, felly rhaid iddo aros ar y rhestr.",
  "text: That reader now answers online.": "Mae’r darllenydd hwnnw’n ateb ar-lein bellach.",
  "text: That slip is no longer on the list.": "Nid yw’r slip hwnnw ar y rhestr mwyach.",
  "text: That village has been taken off the list.": "Mae’r pentref hwnnw wedi’i dynnu oddi ar y rhestr.",
  "text: That village is already on the list.": "Mae’r pentref hwnnw ar y rhestr eisoes.",
  "text: That village is no longer on the list. Choose another.": "Nid yw’r pentref hwnnw ar y rhestr mwyach. Dewiswch un arall.",
  "text: That was saved, but the server's reply was lost. Please reload the page.": "Cadwyd hynny, ond collwyd ateb y gweinydd. Ail-lwythwch y dudalen.",
  "text: That was saved, but this page couldn't be brought up to date. {reason}": "Cadwyd hynny, ond methwyd â diweddaru’r dudalen hon. {reason}",
  "text: That was saved, but this page is out of date. Please reload it.": "Cadwyd hynny, ond mae’r dudalen hon wedi dyddio. Ail-lwythwch hi.",
  "text: That was the same as your earlier try, so it's been saved only once.": "Roedd hynny yr un fath â’ch ymgais gynharach, felly dim ond unwaith y’i cadwyd.",
  "text: That wasn't saved, because the server can't be reached. Please try again.": "Ni chadwyd hynny, am nad oes modd cyrraedd y gweinydd. Rhowch gynnig arall arni.",
  "text: That wasn't saved, because this has changed since you opened it. Please check it and try again.": "Ni chadwyd hynny, am fod hyn wedi newid ers i chi ei agor. Gwiriwch, a rhowch gynnig arall arni.",
  "text: That word has been set aside. Choose another.": "Mae’r gair hwnnw wedi’i roi o’r neilltu. Dewiswch un arall.",
  "text: The change that this page was checking on was saved after all.": "Cadwyd y newid roedd y dudalen yn ei wirio wedi’r cyfan.",
  "text: The editor has closed this meaning to answers.": "Mae’r golygydd wedi cau’r ystyr hwn i atebion.",
  "text: The form was busy, so it didn't take what you typed: “{text}”": "Roedd y ffurflen yn brysur, felly ni chymerodd eich teipio: “{text}”",
  "text: The form was busy, so your last press didn't count.": "Roedd y ffurflen yn brysur, felly ni ddigwyddodd dim pan bwysoch.",
  "text: The list has changed. Look at it, and try again.": "Mae’r rhestr wedi newid. Edrychwch arni, a rhowch gynnig arall.",
  "text: The password can't be the name that you sign in with.": "Ni all y cyfrinair fod yr un fath â’ch enw mewngofnodi.",
  "text: The password is too long. It can be at most {count} bytes.": "Mae’r cyfrinair yn rhy hir. Yr uchafswm yw {count} beit.",
  "text: The password is too long. It can have at most {count} characters.": "Mae’r cyfrinair yn rhy hir. Yr uchafswm yw {count} nod.",
  "text: The password is too short. It needs at least {count} characters.": "Mae’r cyfrinair yn rhy fyr. Mae angen o leiaf {count} nod.",
  "text: The server can't be reached. Please try again.": "Does dim modd cyrraedd y gweinydd. Rhowch gynnig arall arni.",
  "text: The server didn't answer. Please try again.": "Nid atebodd y gweinydd. Rhowch gynnig arall arni.",
  "text: The server isn't answering, so your change may not have been saved. This page will keep checking.": "Nid yw’r gweinydd yn ateb, felly efallai na chadwyd eich newid. Bydd y dudalen yn dal i wirio.",
  "text: The server refused that.": "Gwrthododd y gweinydd hynny.",
  "text: The server refused to sign you out, so you may still be signed in.": "Gwrthododd y gweinydd eich allgofnodi, felly efallai eich bod wedi mewngofnodi o hyd.",
  "text: There have been too many attempts. Try again later.": "Bu gormod o ymdrechion. Rhowch gynnig arall arni yn nes ymlaen.",
  "text: There have been too many tries. Please wait a while, and try again.": "Bu gormod o ymdrechion. Arhoswch ychydig, a rhowch gynnig arall arni.",
  "text: There's nothing at this address.": "Does dim byd yn y cyfeiriad hwn.",
  "text: There’s already a paper reader with that name.": "Mae darllenydd papur â’r enw hwnnw eisoes.",
  "text: There’s no such meaning. It may have been removed.": "Does dim ystyr o’r fath. Efallai ei fod wedi’i ddileu.",
  "text: This browser is too old for this page, so parts of it may not work.": "Mae’r porwr hwn yn rhy hen i’r dudalen, felly efallai na fydd popeth yn gweithio.",
  "text: This changed to “{text}” while you were editing.": "Newidiodd hyn i “{text}” tra oeddech yn golygu.",
  "text: This changed while you were editing.": "Newidiodd hyn tra oeddech yn golygu.",
  "text: This form hasn't finished loading. Please try again.": "Nid yw’r ffurflen wedi gorffen llwytho. Rhowch gynnig arall arni.",
  "text: This is required.": "Mae angen hwn.",
  "text: This isn't valid.": "Nid yw hyn yn ddilys.",
  "text: This link has been used or has expired.": "Mae’r ddolen hon wedi’i defnyddio neu wedi dod i ben.",
  "text: This may or may not have been saved. Please check.": "Nid yw’n sicr a gadwyd hyn. Gwiriwch.",
  "text: This page changed as it loaded, so nothing was done. Please try again.": "Newidiodd y dudalen wrth lwytho, felly ni wnaed dim. Rhowch gynnig arall arni.",
  "text: This page changed before you could answer “{text}”": "Newidiodd y dudalen cyn i chi allu ateb “{text}”",
  "text: This page couldn't be brought up to date. It will keep trying.": "Methwyd â diweddaru’r dudalen hon. Bydd yn dal i geisio.",
  "text: This page did not load fully.": "Ni lwythodd y dudalen yn llawn.",
  "text: This page has changed, and your text may not have been saved. You had typed: “{text}”": "Mae’r dudalen wedi newid, ac efallai na chadwyd eich testun. Roeddech wedi teipio: “{text}”",
  "text: This page is out of date. Please reload it.": "Mae’r dudalen hon wedi dyddio. Ail-lwythwch hi.",
  "text: This site can't send email yet.": "Ni all y wefan hon anfon e-bost eto.",
  "text: This site has no room to save that. Please try again later.": "Does dim lle gan y wefan i gadw hynny. Rhowch gynnig arall arni yn nes ymlaen.",
  "text: Those details don't match an account.": "Nid yw’r manylion hynny’n cyfateb i gyfrif.",
  "text: Use theirs": "Defnyddio eu hun nhw",
  "text: Waiting for the server. Please keep this page open.": "Yn aros am y gweinydd. Cadwch y dudalen hon ar agor.",
  "text: What you had typed here has been put back.": "Mae’r hyn a deipioch yma wedi’i roi yn ôl.",
  "text: You aren't allowed to do that.": "Does dim hawl gennych i wneud hynny.",
  "text: You don't have enough storage left for that.": "Does dim digon o le storio ar ôl gennych ar gyfer hynny.",
  "text: You need an invitation to join.": "Mae angen gwahoddiad arnoch i ymuno.",
  "text: You sign in with your organization's account, so you can't add another way to sign in.": "Rydych yn mewngofnodi â chyfrif eich sefydliad, felly ni allwch ychwanegu ffordd arall.",
  "text: You're signed in now. Please try again.": "Rydych wedi mewngofnodi nawr. Rhowch gynnig arall arni.",
  "text: You're signed out on this device. Waiting for the server.": "Rydych wedi allgofnodi ar y ddyfais hon. Yn aros am y gweinydd.",
  "text: You've already been invited. To choose a password, open the link in your invitation. If that's lost or has expired, ask to be invited again.": "Rydych wedi cael gwahoddiad eisoes. I ddewis cyfrinair, agorwch y ddolen ynddo. Os yw ar goll neu wedi dod i ben, gofynnwch am un arall.",
  "text: Your account has been created. Please sign in.": "Mae eich cyfrif wedi’i greu. Mewngofnodwch.",
  "text: Your account may have been created. If you can't sign in, try again.": "Efallai fod eich cyfrif wedi’i greu. Os na allwch fewngofnodi, rhowch gynnig arall arni.",
  "text: Your earlier try may have been saved, so this one wasn't sent. Please check, and try again if you still need to.": "Efallai fod eich ymgais gynharach wedi’i chadw, felly nid anfonwyd hon. Gwiriwch, a rhowch gynnig arall arni os oes angen.",
  "text: Your earlier try was saved, so this one wasn't sent. Please check.": "Cadwyd eich ymgais gynharach, felly nid anfonwyd hon. Gwiriwch.",
  "text: Your last change may not have been saved before you left. Please check.": "Efallai na chadwyd eich newid olaf cyn i chi adael. Gwiriwch.",
  "text: Your last change wasn't saved before you left.": "Ni chadwyd eich newid olaf cyn i chi adael.",
  "text: You’ve already answered this one. You can change that answer instead.": "Rydych wedi ateb hwn eisoes. Gallwch newid yr ateb hwnnw yn lle hynny.",
  "text: You’ve already withdrawn that answer.": "Rydych wedi tynnu’r ateb hwnnw’n ôl eisoes.",
  "text: {reason} An earlier try may have been saved, so please check.": "{reason} Efallai fod ymgais gynharach wedi’i chadw, felly gwiriwch."
}
