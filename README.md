# taxdocs

Turns shop orders that were changed in place into final sales and credit documents.
