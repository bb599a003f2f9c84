# Letters Built From Letters

An HTTP service on Postgres for maintaining fonts whose characters are built from other characters.
