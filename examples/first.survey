person age "How old are they?" number 0..99
person works "Do they work?" choice yes, no if age >= 15
person school "Do they go to school?" choice yes, no if age < 15
