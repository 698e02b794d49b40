.tab-buttons { --gap: .5rem }

/* The dialog may be inside a table's cell. */
form { white-space: normal; text-align: start }
