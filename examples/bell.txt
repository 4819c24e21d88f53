⠠⠃⠗⠕⠝⠵⠑ ⠃⠑⠇⠇⠂ ⠉⠁⠎⠞ ⠊⠝ ⠼⠁⠋⠙⠃
⠠⠗⠕⠕⠍ ⠼⠉
⠠⠉⠁⠎⠑ ⠼⠊
