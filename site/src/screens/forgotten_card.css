main.forgotten { padding-top: 1rem }
