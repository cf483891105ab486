# Family Chat That Waits
A family chat broker that holds a place in the conversation for a child who composes messages slowly
with picture symbols.
