// Turns start, stop and restart requests for interdependent components into ordered actions.

pub module

import ./relations

pub type Component = relations.Component
pub type DeclarationError = relations.DeclarationError
