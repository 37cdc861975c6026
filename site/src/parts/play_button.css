/* The width is fixed, so that a slider beside it stays still when its label changes. */
button { flex: none; width: 10.5rem }
