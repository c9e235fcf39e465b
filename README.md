# oncue

Performs a real terminal demo with natural typing, then fits its pace to a voice-over.
