stet 56 sha384:658c0ceddce032c2ec93ad0d6c2df790ca35b82e3f3ce2910de0543e517042ed50e513aa28f6096ac7d51be6bb79e9c1

// The sites that the page may load from or send to. It checks each address against this as it runs (stet doc NEEDS, Pages).
limits site
  may connect to self

  // Only the surveyor speaks for a face, marks a wall as done, checks a roof, confirms a query, cuts
  // off damage, removes a plot, closes a year or replaces the survey.
  only site/src/form/face_form may use site/src/notebook.enter
  only site/src/form/earlier_note may use site/src/notebook.see_as_it_was
  only site/src/report/done_button may use site/src/notebook.mark_done
  only site/src/form/check_note may use site/src/notebook.check
  only site/src/form/neighbor may use site/src/notebook.confirm
  only site/src/placing may use site/src/notebook.place
  only site/src/removing may use site/src/notebook.remove
  only site/src/year_forms may use site/src/notebook.start_year
  only site/src/block_menu may use site/src/notebook.open
  only site/src/notebook may use storage.slot

ui site/
