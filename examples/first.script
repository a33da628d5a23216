interviewer ivy
supervisor sam
household "4 Mill Lane"
ivy adds Ana
ivy answers age = 17 for Ana
sync
sam answers age = 14 for Ana
ivy answers works = yes for Ana  # She hasn't heard the correction.
sync
ivy reports
