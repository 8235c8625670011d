// Charges households that join a resident-funded network for the equipment they share, and refunds
// the neighbors who paid for it. Start with `Network.found`.
//
// This is the one module that another project can import, so it names every type that a caller
// passes in or gets back.
pub module

import ./src/cabling/equipment
import ./src/cabling/households
import ./src/cabling/money
import ./src/cabling/names
import ./src/cabling/network
import ./src/cabling/notice
import ./src/cabling/part
import ./src/cabling/parts
import ./src/cabling/problem
import ./src/cabling/purchase

pub type Network = network.Network

pub type NewPart = network.NewPart
pub type Purchase = purchase.Purchase
pub type Connection = households.Connection

pub type Settlement = parts.Settlement
pub type Charge = part.Charge
pub type Replacement = network.Replacement
pub type Account = network.Account
pub type Balances = network.Balances
pub type Notice = notice.Notice
pub type NoticeLine = notice.NoticeLine
pub type Problem = problem.Problem

pub type Name = names.Name
pub type Yen = money.Yen
pub type Amounts = money.Amounts
pub type Years = equipment.Years
