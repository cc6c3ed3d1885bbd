# The spring tour
Priya: plays Queen; at most 1
Tom: only Guards, Cook
Sam Lee: plays Mara
Kim: never Ferryman
