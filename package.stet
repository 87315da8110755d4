stet 56 sha384:658c0ceddce032c2ec93ad0d6c2df790ca35b82e3f3ce2910de0543e517042ed50e513aa28f6096ac7d51be6bb79e9c1

// The sites that the page may load from or send to. It checks each address against this as it runs (stet doc NEEDS, Pages).
limits site
  may connect to self

  // The code that sets prices can't deal itself a night, to look at the secrets. A Show and a
  // Diary each deal one too.
  only site/src/rules/shows, site/src/rules/diary may use site/src/rules/night.stet
  only site/src/app, site/src/copies, site/src/evening, site/src/rules/promises may use site/src/rules/shows.stet
  only site/src/backup, site/src/copies, site/src/rules/shows, site/src/rules/promises may use site/src/rules/diary.stet
  only site/src/copies may use site/src/backup.stet
  only site/src/evening may use site/src/copies.stet

  // Nor can it ask the page for the player's rumors.
  only site/src/app, site/src/draft, site/src/views/ may use site/src/evening.stet

ui site/
