.first-steps { max-width: 40rem; margin-inline: auto }
li { margin-block: 0.9rem }
li a { margin-inline-end: 0.5rem; font-size: 1.1rem; font-weight: 600 }
li p { margin: 0 }
