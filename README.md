# blocks
Places a crossword's black squares around its theme answers.
