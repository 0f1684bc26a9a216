// Tells a paragraph that was typed into a quotation from one that's only being quoted again.
