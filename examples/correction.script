# A supervisor corrects an age while the interviewer, out of reach, fills in the section on work.
interviewer ivy
supervisor sam
household "4 Mill Lane"

ivy answers tenure = owned
ivy adds Ana
ivy answers age = 17 for Ana
sync

sam answers age = 14 for Ana
ivy answers works = yes for Ana
ivy answers job = "shop assistant" for Ana
ivy answers hours = 20 for Ana
ivy crashes
ivy restarts
sync
sam reports  # The answers about work are shelved.

# Ivy goes back and hears that Ana is 17, which contradicts the supervisor.
ivy answers age = 17 for Ana
ivy answers school = no for Ana
sync
sam reports  # The age is disputed, so the interview is incomplete.

sam answers age = 17 for Ana
sync
ivy reports  # The answers about work are back.
