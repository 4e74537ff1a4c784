// Connects a support technician to a customer through their home gateways.

pub module

import ./core/options
import ./core/routes

pub type Side = routes.Side
pub type Route = routes.Route
pub type Servers = options.Servers
