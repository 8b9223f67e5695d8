.block-form { --field-columns: 5.5rem 7rem }
