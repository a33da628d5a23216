# A small labour force survey.

household tenure "Is this home owned or rented?" choice owned, rented
household rent "What is the monthly rent?" number 0..5000 if tenure = rented

person age "How old is this person?" number 0..99
person school "Does this person go to school?" choice yes, no if age >= 5 and age < 18

section if age >= 15
  person works "Did this person work for pay last week?" choice yes, no
  section if works = yes
    person job "What is their job?" text
    person hours "How many hours did they work?" number 1..80
  end
  person seeking "Are they looking for work?" choice yes, no if works = no
end

household childcare "Does the household pay for childcare?" choice yes, no if anyone(age < 5)
